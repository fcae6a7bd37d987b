parcel,tenant,hectares,soil,borders,road,lease_end,fixed,farmyard
ya,Albers,1,50,b1;c1,yes,,,yes
yb,Brandt,12,50,a1,yes,,,yes
yc,Conrad,8,50,a2,yes,,,yes
a1,Albers,7,50,b1,yes,2027-09-30,,
a2,Albers,2,50,c1,yes,2033-09-30,,
b1,Brandt,6.7,50,,yes,2027-09-30,,
c1,Conrad,1.7,50,,yes,2032-09-30,,
