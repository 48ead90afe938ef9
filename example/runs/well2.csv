time,area
2.20,1010
5.27,55.3
6.75,6.8
8.26,905
