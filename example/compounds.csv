name,time,reference,min_area
IS1,2.00,yes,500
benzene,3.00,no,
m-xylene,5.00,no,
p-xylene,5.08,no,
IS2,8.00,yes,500
