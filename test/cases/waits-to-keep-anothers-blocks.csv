parcel,tenant,hectares,soil,borders,road,lease_end,fixed,farmyard
a1,Dierks,2,50,a2;b1,yes,2033-09-30,,
a2,Brandt,2.2,50,a3;b2,yes,2035-09-30,,
a3,Brandt,4,50,a4;b3,yes,2033-09-30,,
a4,Albers,2.2,50,b4,yes,2027-09-30,,
b1,Conrad,1.8,50,b2;c1,yes,2034-09-30,,
b2,Albers,2,50,b3;c2,yes,2033-09-30,,
b3,Albers,2,50,b4;c3,yes,,,yes
b4,Dierks,2,50,c4,yes,,,yes
c1,Brandt,4,50,c2,yes,2035-09-30,,
c2,Albers,2,50,c3,no,2034-09-30,,
c3,Brandt,2,50,c4,yes,,,yes
c4,Conrad,4,50,,yes,,,yes
