parcel,tenant,hectares,soil,borders,road,lease_end,fixed,farmyard
a1,Conrad,4,50,a2;b1,yes,,,yes
a2,Conrad,2,50,a3;b2,yes,2034-09-30,,
a3,Brandt,2.2,50,b3,yes,2035-09-30,,
b1,Brandt,1.8,50,b2;c1,yes,,,yes
b2,Brandt,1.8,50,b3;c2,yes,2034-09-30,,
b3,Albers,2,50,c3,yes,,,yes
c1,Conrad,2.2,50,c2,yes,2034-09-30,,
c2,Conrad,2,50,c3,yes,2030-09-30,,
c3,Brandt,2,50,,yes,2028-09-30,,
