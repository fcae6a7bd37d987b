exchange,date,parcel,from,to,answer
1,2035-04-01,a1,Conrad,Albers,agreed
1,2035-04-01,a3,Albers,Conrad,agreed
