parcel,tenant,hectares,soil,borders,road,lease_end,fixed,farmyard
m1,Müller,2,50,m2,yes,,,yes
m2,MÜLLER,3,50,m3,yes,2027-09-30,,
m3,müller,4,50,u1,yes,2027-09-30,,
u1,Mueller,5,50,w1,yes,,,yes
w1,Weiß,6,50,,yes,,,yes
