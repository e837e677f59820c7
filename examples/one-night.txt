disk ridge 5 W spare 200 MB
disk col 9 W asleep 1 W
image m31 100 MB on ridge col
image m42 150 MB on col
new image comet 40 MB on col

17:00 allowance 14 W
18:00 allowance 6 W
21:00 write comet
22:00 read m42
day 2
03:00 allowance 4 W
06:00 allowance 14 W
07:00 end
