# Ann crashes in the middle of a write, so her client never hears that it landed.
take-over ann
pause-after ann create
submit ann r1 move-logo
crash ann

# The client tries again under the same name, and the logo moves only once.
submit ann r1 move-logo
take-over bob
submit bob r1 move-logo
