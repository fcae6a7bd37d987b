parcel,tenant,hectares,soil,borders,road,lease_end,fixed,farmyard
w1,Weiß,2,50,x1,yes,,,yes
x1,Brandt,4,50,v1,yes,2027-09-30,,
v1,Weiss-Nord,2,50,c1,yes,,,yes
c1,Conrad,3,50,b1,yes,,,yes
b1,Brandt,6,50,v2,yes,,,yes
v2,Weiss-Nord,4,50,,yes,2027-09-30,,
