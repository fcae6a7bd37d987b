exchange,date,parcel,from,to,answer
1,2030-10-01,b1,Brandt,Dreyer,agreed
1,2030-10-01,d2,Dreyer,Brandt,agreed
,,b3,Brandt,Albers,refused
