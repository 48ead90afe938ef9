sample,line,time,area,corrected_time,status,compound,candidates,verdict
well1,3,3.01,15.0,3.01,measured,benzene,,mixed
well2,3,5.27,55.3,5.039604,unresolved,,m-xylene | p-xylene,p-xylene
well3,3,2.88,7.1,2.98,doubtful,,benzene,reject
well3,4,2.93,8.4,3.03,doubtful,,benzene,
