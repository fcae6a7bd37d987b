parcel,tenant,hectares,soil,borders,road,lease_end,fixed,farmyard
a1,Brandt,2,50,a2;b1,yes,2030-09-30,,
a2,Conrad,2,50,a3;b2,yes,,,yes
a3,Brandt,2,50,b3,yes,2029-09-30,,
b1,Conrad,2,50,b2;c1,yes,2032-09-30,,
b2,Albers,2,50,b3;c2,yes,2028-09-30,,
b3,Albers,2,50,c3,yes,,,yes
c1,Albers,2,50,c2,yes,2030-09-30,,
c2,Brandt,2,50,c3,yes,2032-09-30,,
c3,Brandt,2,50,,yes,,,yes
