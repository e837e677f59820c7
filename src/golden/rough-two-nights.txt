TIMELINE
day 1 17:00:00  the allowance is 45 W
day 1 17:00:00  the plan draws 42 W, and keeps (all)
day 1 18:24:52  summit crashes
day 1 18:34:04  summit restarts
day 1 19:00:00  the allowance is 22 W
day 1 19:00:00  the plan draws 21 W, and keeps ridge col cairn
day 1 19:00:09  glacier sleeps
day 1 19:00:09  summit sleeps
day 1 19:42:23  cairn crashes
day 1 19:43:35  cairn restarts
day 1 21:00:00  the camera takes comet v1
day 1 21:00:00  glacier crashes
day 1 21:00:03  the controller crashes
day 1 21:01:23  the controller restarts
day 1 21:01:31  col stands in for comet v1
day 1 21:01:33  ridge stands in for comet v1
day 1 21:01:34  comet v1 is saved, and owed to glacier summit
day 1 21:02:53  glacier is out
day 1 21:02:53  the plan draws 21 W, and keeps ridge col cairn
day 1 21:04:22  glacier restarts
day 1 21:04:23  glacier is back
day 1 21:04:23  the plan draws 21 W, and keeps ridge col cairn
day 1 21:41:31  ridge crashes
day 1 21:41:33  ridge restarts
day 1 22:00:00  the camera takes andromeda v2
day 1 22:00:00  ridge crashes
day 1 22:00:02  col stands in for andromeda v2
day 1 22:00:03  ridge restarts
day 1 22:00:03  andromeda v2 is saved, and owed to ridge glacier
day 1 22:00:15  ridge stores andromeda v2
day 1 23:30:00  the camera takes comet v2
day 1 23:30:02  ridge stands in for comet v2
day 1 23:30:02  col stands in for comet v2
day 1 23:30:03  comet v2 is saved, and owed to glacier summit
day 1 23:30:07  the controller crashes
day 1 23:32:18  the controller restarts
day 2 01:00:00  cairn crashes
day 2 01:00:04  glacier crashes
day 2 01:00:09  glacier restarts
day 2 01:05:00  the camera takes comet v3
day 2 01:05:15  col stands in for comet v3
day 2 01:05:17  comet v3 is saved, and owed to glacier summit
day 2 01:05:27  ridge stands in for comet v3
day 2 01:14:39  ridge crashes
day 2 01:14:45  ridge restarts
day 2 01:15:00  cairn restarts
day 2 02:00:00  a reader asks for comet
day 2 02:00:00  ridge crashes
day 2 02:03:01  ridge is out
day 2 02:03:01  the plan draws 26.5 W, and keeps col summit
day 2 02:03:04  summit wakes
day 2 02:03:04  a reader gets comet v3
day 2 02:03:05  cairn sleeps
day 2 02:03:18  summit stores comet v3
day 2 02:07:57  ridge restarts
day 2 02:08:08  ridge is back
day 2 02:08:08  the plan draws 24.5 W, and keeps glacier summit
day 2 02:08:10  glacier wakes
day 2 02:08:23  glacier stores comet v3
day 2 02:08:27  glacier stores andromeda v2
day 2 02:08:30  col sleeps
day 2 02:08:34  ridge sleeps
day 2 03:00:00  the controller crashes
day 2 03:02:00  the camera takes orion v2
day 2 03:02:01  summit crashes
day 2 03:02:06  summit restarts
day 2 03:02:10  ridge crashes
day 2 03:02:13  ridge restarts
day 2 03:05:00  the controller restarts
day 2 03:05:32  summit stores orion v2
day 2 03:05:33  orion v2 is saved, and owed to col
day 2 03:05:38  glacier stands in for orion v2
day 2 06:30:00  the allowance is 45 W
day 2 06:30:00  the plan draws 42 W, and keeps (all)
day 2 06:30:00  a reader asks for andromeda
day 2 06:30:00  cairn crashes
day 2 06:30:01  ridge wakes
day 2 06:30:02  col wakes
day 2 06:30:14  ridge removes comet v3
day 2 06:30:15  col removes comet v3
day 2 06:30:15  col stores orion v2
day 2 06:30:17  col removes andromeda v2
day 2 06:30:18  glacier removes orion v2
day 2 06:30:51  cairn restarts
day 2 06:30:53  cairn wakes
day 2 06:31:34  a reader gets andromeda v2
day 2 07:24:43  glacier crashes
day 2 07:29:11  glacier restarts
day 2 09:41:37  ridge crashes
day 2 09:41:38  ridge restarts
day 2 09:47:43  col crashes
day 2 09:48:17  col restarts
day 2 09:51:46  col crashes
day 2 09:51:47  col restarts
day 2 13:35:37  col crashes
day 2 13:36:27  col restarts
day 2 13:45:21  cairn crashes
day 2 13:55:01  cairn restarts
day 2 14:39:14  summit crashes
day 2 14:39:18  summit restarts
day 2 15:45:32  glacier crashes
day 2 15:49:25  glacier restarts
day 2 15:51:23  ridge crashes
day 2 15:52:00  ridge restarts
day 2 19:00:00  the allowance is 15 W
day 2 19:00:00  the plan draws 24.5 W, and keeps glacier summit
day 2 19:00:03  cairn sleeps
day 2 19:00:04  col sleeps
day 2 19:00:05  ridge sleeps
day 2 19:28:35  cairn crashes
day 2 19:34:44  cairn restarts
day 2 22:00:00  the camera takes supernova v1
day 2 22:00:02  summit crashes
day 2 22:00:07  summit restarts
day 2 22:03:02  summit stores supernova v1
day 2 22:03:03  supernova v1 is saved
day 2 23:00:00  the camera takes crab v2
day 2 23:00:00  the controller crashes
day 2 23:00:23  the controller restarts
day 2 23:00:33  glacier stores crab v2
day 2 23:01:00  summit stands in for crab v2
day 2 23:04:03  crab v2 is saved, and owed to col
day 3 00:17:02  glacier crashes
day 3 00:17:43  glacier restarts
day 3 06:30:00  the allowance is 30 W
day 3 06:30:00  the plan draws 29 W, and keeps cairn glacier summit
day 3 06:30:00  the controller crashes
day 3 06:30:04  col crashes
day 3 06:31:01  the controller restarts
day 3 06:31:02  col restarts
day 3 06:31:04  cairn wakes
day 3 09:00:00  the allowance is 45 W
day 3 09:00:00  the plan draws 42 W, and keeps (all)
day 3 09:00:00  col wakes
day 3 09:00:02  ridge wakes
day 3 09:00:06  the controller crashes
day 3 09:00:47  the controller restarts
day 3 09:00:53  col stores crab v2
day 3 09:01:05  summit removes crab v2

ENERGY, day 1 17:00 to day 3 10:00
disk     awake for       used
ridge     22:38:36  190.32 Wh
col       22:38:34  145.03 Wh
cairn     25:01:12  133.09 Wh
glacier   33:52:00  413.53 Wh
summit    33:57:06  380.52 Wh
Used 1262.49 Wh, against 1722.00 Wh if no disk had slept.

ALLOWANCES
from         allowance    plan       used  over for  disks kept awake
day 1 17:00       45 W    42 W   84.00 Wh         -  (all)
day 1 19:00       22 W    21 W  257.38 Wh   4:27:06  ridge col cairn
day 2 06:30       45 W    42 W  524.93 Wh         -  (all)
day 2 19:00       15 W  24.5 W  281.77 Wh  11:30:00  glacier summit
day 3 06:30       30 W    29 W   72.42 Wh         -  cairn glacier summit
day 3 09:00       45 W    42 W   42.00 Wh         -  (all)
OVERDRAWN from day 1 19:00: 22 W was enough for a plan, but the disks drew more for 4:27:06. 11.43 Wh was drawn beyond it.
TOO SMALL from day 2 19:00: 15 W is 9.5 W short of the plan. 109.27 Wh was drawn beyond it.

DIVERTED DATA, in versions
disk     diverted from it  returned to it  still owed  held for others  still held
ridge          1 (420 MB)      1 (420 MB)           -       3 (270 MB)           -
col            2 (590 MB)      2 (590 MB)           -       4 (690 MB)           -
cairn                   -               -           -                -           -
glacier        4 (690 MB)      2 (510 MB)           -       1 (380 MB)           -
summit         3 (270 MB)       1 (90 MB)           -       1 (210 MB)           -
Every home is up to date, and no diverted copy is left.

SERVICE
Writes saved: 7 of 7
Reads answered: 2 of 2
Messages: 2,185 sent, 881 lost, 406 repeated
Crashes: 31
