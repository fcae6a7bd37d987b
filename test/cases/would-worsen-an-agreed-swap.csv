parcel,tenant,hectares,soil,borders,road,lease_end,fixed,farmyard
a1,Albers,2,50,a2;b1,yes,2027-09-30,,
a2,Brandt,2,50,a3;b2,yes,2030-09-30,,
a3,Albers,2,50,b3,yes,,,yes
b1,Albers,2,50,b2;c1,yes,2028-09-30,,
b2,Brandt,2,50,b3;c2,yes,2031-09-30,,
b3,Brandt,2,50,c3,yes,2029-09-30,,
c1,Brandt,2,50,c2,yes,,,yes
c2,Albers,2,50,c3,yes,2030-09-30,,
c3,Brandt,2,50,,yes,2028-09-30,,
