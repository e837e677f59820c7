# Two nights at the observatory. The second follows a cloudy day, so the batteries are low.

disk ridge    8 W  asleep 0.5 W
disk col      6 W  asleep 0.5 W
disk cairn    5 W  asleep 0.5 W
disk glacier 12 W  asleep 1 W
disk summit  11 W  asleep 1 W

# The archive: each image is on all of its homes at the start.
image andromeda 420 MB on ridge glacier
image orion     380 MB on col summit
image pleiades  150 MB on ridge summit
image crab      210 MB on col glacier

# These don't exist until they're first written.
new image comet     90 MB on glacier summit
new image supernova 60 MB on summit

17:00 allowance 45 W
19:00 allowance 22 W
21:00 write comet
22:00 write andromeda
23:30 write comet

day 2
01:00 crash cairn for 15 min
01:05 write comet
02:00 read comet
03:00 crash controller for 5 min
03:02 write orion
06:30 allowance 45 W
06:30 read andromeda
19:00 allowance 15 W
22:00 write supernova
23:00 write crab

day 3
06:30 allowance 30 W
09:00 allowance 45 W
10:00 end
