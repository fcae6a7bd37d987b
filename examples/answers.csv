exchange,date,parcel,from,to,answer
1,2028-10-01,c2,Albers,Conrad,agreed
1,2028-10-01,a2,Brandt,Albers,agreed
1,2028-10-01,a3,Conrad,Brandt,agreed
2,2029-10-01,b3,Albers,Conrad,refused
2,2029-10-01,b2,Conrad,Albers,
