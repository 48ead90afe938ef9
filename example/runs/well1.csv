time,area
2.00,1000
3.01,15.0
5.00,20.5
5.08,30.1
6.50,4.2
8.00,900
