exchange,date,parcel,from,to,answer
1,2030-10-01,c2,Albers,Brandt,agreed
1,2030-10-01,a2,Brandt,Albers,agreed
