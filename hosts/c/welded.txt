# The rings of section.txt, once rings 1 and 2 have been welded together and measured as a part.
marks 12
rings 4
door 0  # Or "door none".
lean 7400
seam_separation 45000

# The step and the gap that each joint may have, from the bottom up. One that's already welded
# has its offset, which is the lower ring's mark at which the upper ring's mark 0 sits.
joint 3000 2000
joint 2500 2000 welded 6
joint 2500 2000

# Ring 0
uncertainty 100 30
seams 2 90000 270000
bottom
  radii   2101230 2099920 2098800 2098810 2100180 2101210 2101010 2099710 2098630 2099020 2100270 2101370
  heights    5440    4940    4580    4360    4230    4230    4430    4800    5390    5850    6000    5790
top
  radii   2101120 2099770 2098840 2098910 2100290 2101380 2101110 2099800 2098750 2098870 2100070 2101220
  heights 2906040 2905700 2905020 2904300 2903840 2903940 2904360 2904810 2905170 2905300 2905570 2905860

# Ring 1
uncertainty 100 30
seams 1 15000
bottom
  radii   2099840 2098280 2098550 2100200 2101680 2101350 2099640 2098350 2098590 2100270 2101460 2101380
  heights    4860    5420    5880    6050    5740    5300    4900    4580    4390    4330    4290    4450
top
  radii   2099690 2098540 2098630 2100130 2101460 2101220 2099810 2098360 2098620 2100160 2101740 2101300
  heights 2905390 2904780 2904280 2904110 2904290 2904540 2904800 2905060 2905290 2905660 2905820 2905810

# Ring 2
uncertainty 100 30
seams 1 0
bottom
  radii   2098330 2098360 2099840 2101650 2101720 2100090 2098330 2098310 2099840 2101440 2101540 2100200
  heights    3370    3450    4110    4920    5730    6170    6380    6260    5940    5350    4580    3800
top
  radii   2098420 2098430 2100000 2101570 2101710 2100090 2098520 2098440 2099840 2101660 2101750 2099960
  heights 2905780 2905960 2905690 2905220 2904990 2904810 2904790 2904560 2904260 2904220 2904580 2905200

# Ring 3
uncertainty 100 30
seams 1 122500
bottom
  radii   2101720 2101380 2099980 2098470 2098620 2100130 2101730 2101410 2099930 2098340 2098620 2100200
  heights    6000    5740    5150    4660    4510    4530    4590    4520    4460    4720    5270    5790
top
  radii   2101620 2101460 2099970 2098330 2098430 2100110 2101750 2101370 2099770 2098420 2098620 2100120
  heights 2905490 2905470 2905300 2905170 2905280 2905190 2904950 2904580 2904250 2904360 2904730 2905270

# Leave out the rest if no part has been measured.
parts 1

# Part 0
first 1
last 2
shift 1900 -1200  # Toward ring 1's mark 0, and toward a quarter turn counterclockwise from that.
shift_uncertainty 200
uncertainty 100 30
bottom  # At ring 1's marks.
  radii   2099810 2098310 2098520 2100240 2101650 2101380 2099610 2098370 2098560 2100300 2101490 2101350
  heights    4880    5400    5900    6030    5760    5290    4920    4560    4400    4310    4300    4440
top  # At ring 2's marks.
  radii   2098450 2098400 2100030 2101540 2101740 2100060 2098550 2098410 2099870 2101630 2101780 2099930
  heights 5803400 5803640 5803510 5803230 5803190 5803140 5803180 5802890 5802450 5802220 5802390 5802870
