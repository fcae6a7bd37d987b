parcel,tenant,hectares,soil,borders,road,lease_end,fixed,farmyard
a1,Conrad,2,50,a2;b1,yes,2034-09-30,,
a2,Brandt,2.2,50,a3;b2,yes,2033-09-30,,
a3,Albers,2,50,b3,yes,2028-09-30,,
b1,Albers,1.8,50,b2;c1,yes,,,yes
b2,Brandt,1.8,50,b3;c2,yes,2033-09-30,,
b3,Brandt,2,50,c3,yes,2027-09-30,,
c1,Brandt,4,50,c2,yes,,,yes
c2,Conrad,2,50,c3,yes,,,yes
c3,Albers,4,50,,yes,2028-09-30,,
