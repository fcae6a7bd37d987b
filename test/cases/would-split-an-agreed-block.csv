parcel,tenant,hectares,soil,borders,road,lease_end,fixed,farmyard
a1,Albers,2,50,a2;b1,yes,2029-09-30,,
a2,Albers,2,50,a3;b2,yes,2031-09-30,,
a3,Brandt,2,50,a4;b3,yes,2031-09-30,,
a4,Albers,2,50,b4,yes,,,yes
b1,Brandt,2,50,b2,yes,,,yes
b2,Brandt,2,50,b3,yes,2028-09-30,,
b3,Albers,2,50,b4,yes,2031-09-30,,
b4,Brandt,2,50,,yes,2031-09-30,,
