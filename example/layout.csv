main,side,place,seconds
A1,A2,Aby,60
T1,,,180
T2,,,180
B1,B2,Bruck,60
T3,,,300
C1,C2,Carr,60
T4,,,240
D1,D2,Dale,60
