parcel,tenant,hectares,soil,borders,road,lease_end,fixed,farmyard
a1,Brandt,2,50,a2;b1,no,2034-09-30,,
a2,Albers,1.8,50,a3;b2,yes,2027-09-30,,
a3,Albers,2.2,50,a4;b3,yes,,,yes
a4,Conrad,2.2,50,b4,yes,2032-09-30,,
b1,Albers,2,50,b2,yes,2033-09-30,,
b2,Brandt,2,50,b3,yes,2027-09-30,,
b3,Conrad,2.2,50,b4,yes,,,yes
b4,Brandt,4,50,,yes,,,yes
