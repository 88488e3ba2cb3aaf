# Two seats, and more visitors than that.
book ann 30m east west
book bob 20m east west
save ann 3000

wait 16m
renew west 20m           # Nobody is waiting yet.
book cy 1h east west
book di 15m east
book ed 15m west
renew east 10m

wait 14m                 # Ann's time is up, in the middle of a save.
leave ed
show east
wait 800ms
write ann 3000
