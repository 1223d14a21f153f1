District,Car,Bus,Bicycle,Walk,At home,Total
Kaikōura,912,2,48,131,405,1498
Ōpōtiki,1740,14,3,96,522,2375
Mackenzie,1105,21,64,4,610,1804
Westland,2210,17,88,342,930,3587
Wairoa,1630,9,12,27,415,2093
Total,7597,63,215,600,2882,11357
