time,area
2.05,1002
3.06,14.2
