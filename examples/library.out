[    0.000000] east: session 1 began with shell
[ 1800.000000] east: logged out, so every process is asked to exit
[ 1800.000000] east: shell exited
[ 1801.500000] east: editor is saving, and has until 1802.500000
[ 1801.500000] line 17: refused: the seat isn't ready
[ 1802.000000] east: lingered: process updater (detached), forced to exit
[ 1802.300000] east: editor exited
[ 1802.300000] east: lingered: shared memory history, destroyed
[ 1802.300000] east: approved print job essay went to the system
[ 1802.300000] east: lingered: print job draft, destroyed
[ 1802.300000] east: ready 2.3s after logout: 2 exited, 1 forced, 2 destroyed, 1 transferred
[ 1802.300000] east: session 2 began with next-shell
[ 1802.300000] system: owns process init (no parent)
[ 1802.300000] system: owns approved print job essay
[ 1802.300000] east: still in use
