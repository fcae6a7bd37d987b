exchange,date,parcel,from,to,answer
1,2033-10-01,c1,Conrad,Albers,agreed
1,2033-10-01,a2,Albers,Conrad,agreed
