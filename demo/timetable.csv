airline,flight,from,departs,to,arrives
A,XA101,AMS,2040-03-01T10:00:00+01:00,DXB,2040-03-01T19:30:00+04:00
B,XB202,DXB,2040-03-01T21:00:00+04:00,SIN,2040-03-02T08:30:00+08:00
B,XB305,AMS,2040-03-01T14:00:00+01:00,SIN,2040-03-02T09:30:00+08:00
