train,from,to,departs,arrives
101,Aby,Dale,2027-01-08 07:00,
202,Dale,Carr,2027-01-08 07:08,
202,Carr,Aby,2027-01-08 07:13,
103,Aby,Dale,2027-01-08 07:18,
204,Dale,Aby,2027-01-08 08:00,
