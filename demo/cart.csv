tag,party,destination
0074100001,K7QX2M,SIN
0074100002,K7QX2M,SIN
0074100003,P3LW9A,SIN
0074100004,T8BN4C,DXB
0074100005,W2HD6E,JFK
