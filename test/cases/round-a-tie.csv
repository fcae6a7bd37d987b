parcel,tenant,hectares,soil,borders,road,lease_end,fixed,farmyard
ya,Albers,20,50,b1,yes,,,yes
yb,Brandt,20,50,c1,yes,,,yes
yc,Conrad,20,50,a1,yes,,,yes
a1,Albers,2,50,,no,2027-09-30,,
b1,Brandt,2,51,,no,2027-09-30,,
c1,Conrad,2,52,,no,2027-09-30,,
