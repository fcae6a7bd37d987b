parcel,tenant,hectares,soil,borders,road,lease_end,fixed,farmyard
a1,Albers,1,50,b1,yes,2027-09-30,,
b1,Brandt,1,50,d1,yes,2027-09-30,,
d1,Dreyer,1,50,e1,yes,,yes,
e1,Ehlers,1,50,b2,yes,,yes,
b2,Brandt,1,50,d2,yes,,yes,
d2,Dreyer,1,50,e2,yes,2027-09-30,,
e2,Ehlers,1,50,b3,yes,,yes,
b3,Brandt,1,50,c1,yes,2027-09-30,,
c1,Conrad,1,50,,yes,2027-09-30,,
