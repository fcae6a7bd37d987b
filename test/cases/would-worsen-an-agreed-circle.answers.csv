exchange,date,parcel,from,to,answer
1,2032-10-01,c1,Albers,Brandt,agreed
1,2032-10-01,b1,Conrad,Albers,agreed
1,2032-10-01,a1,Brandt,Conrad,agreed
