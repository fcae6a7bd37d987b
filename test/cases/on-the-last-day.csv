parcel,tenant,hectares,soil,borders,road,lease_end,fixed,farmyard
ya,Albers,10,50,b1,yes,,,yes
b1,Brandt,2,50,a1,yes,2027-09-30,,
a1,Albers,2,51,yb,yes,2028-09-30,,
yb,Brandt,10,50,,yes,,,yes
yc,Conrad,10,50,d1,yes,,,yes
d1,Dreyer,4,50,c1,yes,2028-10-01,,
c1,Conrad,4,50,yd,yes,2028-10-01,,
yd,Dreyer,10,50,,yes,,,yes
