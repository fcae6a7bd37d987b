parcel,tenant,hectares,soil,borders,road,lease_end,fixed,farmyard
a1,Albers,1.5,55,a2;b1,yes,,,yes
a2,Brandt,4.2,52,a3;b2,yes,2027-09-30,,
a3,Conrad,3.9,56,a4;b3,yes,2028-09-30,,
a4,Brandt,1.2,48,b4,yes,,,yes
b1,Albers,5.1,61,b2;c1,no,2031-09-30,,
b2,Conrad,3.0,60,b3;c2,yes,2027-09-30,,
b3,Albers,3.1,59,b4;c3,yes,2029-09-30,,
b4,Brandt,6.4,45,c4,no,2030-09-30,yes,
c1,Albers,2.8,58,c2,yes,2030-09-30,yes,
c2,Albers,4.4,50,c3,yes,2027-09-30,,
c3,Conrad,1.8,47,c4,yes,,,yes
c4,Conrad,5.5,43,,yes,2032-09-30,,
