parcel,tenant,hectares,soil,borders,road,lease_end,fixed,farmyard
ya,Albers,10,50,b1,yes,,,yes
b1,Brandt,2,50,a1,yes,2027-09-30,,
a1,Albers,2,50,yb,yes,2027-09-30,,
yb,Brandt,10,50,c1,yes,,,yes
c1,Conrad,5,40,a2,yes,,yes,
a2,Albers,1,30,,no,,yes,
