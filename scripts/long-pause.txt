# ann sleeps through a failover, and through the clearing of the entry that shut her out.
checkpoint-every 4
take-over ann
write ann draw-logo
follow cy
pause-before ann create
write ann delete-logo     # She's about to create log/2.

take-over bob             # He takes log/2...
write bob add-title       # ...and now publishes checkpoint/4, and clears log/0 to log/3.

wake ann                  # Her create succeeds, but the batch isn't acknowledged.
follow cy                 # cy reads that batch, and doesn't replay it.
