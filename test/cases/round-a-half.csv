parcel,tenant,hectares,soil,borders,road,lease_end,fixed,farmyard
y1,Albers,10,50,f1,yes,,,yes
f1,Brandt,2.05,50,f2,yes,2027-09-30,,
f2,Albers,2,50,y2,yes,2027-09-30,,
y2,Brandt,10,50,,yes,,,yes
