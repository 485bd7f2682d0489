team,group,place,points,rating
Night Owls,A,1,9,1910
Red Kraken,A,2,6,1795
Pixel Storm,A,3,3,1640
Low Ping,A,4,0,1480
Iron Wolves,B,1,7,1860
Neon Tigers,B,2,5,1820
Glass Cannon,B,3,4,1605
Last Pick,B,4,0,1450
Solar Flare,C,1,7,1780
Void Runners,C,2,6,1700
Crit Happens,C,3,3,1690
Eco Round,C,4,1,1530
Polar Bytes,D,1,6,1750
Lunar Foxes,D,2,5,1735
Rush Hour,D,3,4,1660
Spawn Point,D,4,1,1570
