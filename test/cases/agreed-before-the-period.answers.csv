exchange,date,parcel,from,to,answer
1,2029-04-01,c2,ALBERS,conrad,agreed
1,2029-04-01,a2,Brandt,Albers,agreed
1,2029-04-01,a3,Conrad,Brandt,agreed
2,2029-10-01,b3,Albers,Conrad,
2,2029-10-01,b2,Conrad,Albers,
