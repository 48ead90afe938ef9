time,area
1.90,990
2.88,7.1
2.93,8.4
4.90,12.9
4.98,9.6
7.90,898
