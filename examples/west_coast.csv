Area,Bus,Bicycle,Total
Haast,3,0,3
Greymouth,200,300,500
Hokitika,20,30,50
Ross,0,0,0
Total,223,330,553
