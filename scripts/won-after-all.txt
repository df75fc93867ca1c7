# ann's batch wins, but by the time she looks, its name has been cleared and taken by someone else.
checkpoint-every 4
take-over ann
pause-before cy create
take-over cy              # cy is about to create log/1.
lose-reply ann
pause-after ann create
write ann draw-logo       # ann gets there first, and doesn't know.

take-over bob
write bob add-title       # He publishes checkpoint/4, and clears log/0 to log/3.

wake cy                   # cy recreates log/1.
wake ann                  # ann reads cy's entry there, but the checkpoint has her batch.
