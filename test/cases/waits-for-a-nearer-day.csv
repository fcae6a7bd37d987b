parcel,tenant,hectares,soil,borders,road,lease_end,fixed,farmyard
a1,Brandt,4,50,a2;b1,yes,2027-09-30,,
a2,Brandt,2,50,a3;b2,yes,2035-09-30,,
a3,Conrad,2,50,b3,yes,,,yes
b1,Albers,1.8,50,b2;c1,yes,,,yes
b2,Conrad,1.8,50,b3;c2,yes,2033-09-30,,
b3,Brandt,4,50,c3,yes,,,yes
c1,Brandt,2.2,50,c2,yes,2030-09-30,,
c2,Albers,2.2,50,c3,yes,2032-09-30,,
c3,Conrad,4,50,,yes,2029-09-30,,
