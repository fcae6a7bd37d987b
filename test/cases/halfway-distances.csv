parcel,tenant,hectares,soil,borders,road,lease_end,fixed,farmyard
a1,Albers,3,50,a2,yes,,,yes
a2,Albers,17,50,b1,yes,,yes,
b1,Brandt,15,50,b2,yes,,,yes
b2,Brandt,5,50,c1,yes,,yes,
c1,Conrad,17,50,c2,yes,,,yes
c2,Conrad,3,50,d1,yes,,yes,
d1,Dierks,13,50,d2,yes,,,yes
d2,Dierks,7,50,e1,yes,,yes,
e1,Eggers,1,50,e2,yes,,,yes
e2,Eggers,19,50,f1,yes,,yes,
f1,Fricke,3.0001,50,f2,yes,,,yes
f2,Fricke,16.9999,50,,yes,,yes,
