exchange,date,parcel,from,to,answer
1,2035-10-01,c2,Conrad,Brandt,
1,2035-10-01,a3,Brandt,Conrad,refused
2,2035-10-01,b2,Brandt,Conrad,agreed
2,2035-10-01,c1,Conrad,Brandt,agreed
