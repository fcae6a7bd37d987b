exchange,date,parcel,from,to,answer
1,2031-10-01,b3,Albers,Brandt,agreed
1,2031-10-01,a3,Brandt,Albers,agreed
