# A visitor leaves an essay half saved, an updater that has detached itself, and two print jobs.
login east shell
spawn shell editor
spawn shell updater
trap updater
detach updater
create updater shm history
create editor job essay
create editor job draft
approve essay
save editor 3000

wait 30m
logout east
wait 1.5s
write editor 1000
login east next-shell    # This is too soon.
wait 800ms
write editor 2000
login east next-shell
show system
