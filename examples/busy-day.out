[    0.000000] east: session 1 began with ann
[    0.000000] east: booked until 1800.000000
[    0.000000] west: session 2 began with bob
[    0.000000] west: booked until 1200.000000
[  900.000000] west: warning: 300s left
[  960.000000] west: booked until 2400.000000
[  960.000000] east: cy is number 1 in line
[  960.000000] west: cy is number 1 in line
[  960.000000] east: di is number 2 in line
[  960.000000] west: ed is number 2 in line
[  960.000000] line 11: refused: someone is waiting for that seat
[ 1500.000000] east: warning: 300s left
[ 1800.000000] east: time is up
[ 1800.000000] east: logged out, so every process is asked to exit
[ 1800.000000] east: owns process ann (child of init, 3,000 bytes unsaved)
[ 1800.000000] east: cy is number 1 in line
[ 1800.000000] east: di is number 2 in line
[ 1800.800000] east: ann exited
[ 1800.800000] east: ready 800ms after logout: 1 exited, 0 forced, 0 destroyed, 0 transferred
[ 1800.800000] east: session 3 began with cy, after waiting 840.8s
[ 1800.800000] east: booked until 5400.800000
[ 2100.000000] west: warning: 300s left
[ 2400.000000] west: time is up
[ 2400.000000] west: logged out, so every process is asked to exit
[ 2400.000000] west: bob exited
[ 2400.000000] west: ready 0s after logout: 1 exited, 0 forced, 0 destroyed, 0 transferred
[ 5100.800000] east: warning: 300s left
[ 5400.800000] east: time is up
[ 5400.800000] east: logged out, so every process is asked to exit
[ 5400.800000] east: cy exited
[ 5400.800000] east: ready 0s after logout: 1 exited, 0 forced, 0 destroyed, 0 transferred
[ 5400.800000] east: session 4 began with di, after waiting 4440.8s
[ 5400.800000] east: booked until 6300.800000
[ 6000.800000] east: warning: 300s left
[ 6300.800000] east: time is up
[ 6300.800000] east: logged out, so every process is asked to exit
[ 6300.800000] east: di exited
[ 6300.800000] east: ready 0s after logout: 1 exited, 0 forced, 0 destroyed, 0 transferred
