# Two replies are lost. From the outside they look alike, so each time ann reads the object.
take-over ann
lose-reply ann
write ann draw-logo       # This one won.

take-over bob
lose-reply ann
write ann move-logo       # This one lost to bob's takeover, so ann stops.
write bob add-title
