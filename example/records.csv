time,section,state
2027-01-08 06:55:00,A1,occupied
2027-01-08 07:02:00,D2,occupied
2027-01-08 07:08:00,T4,occupied
2027-01-08 07:08:12,D2,clear
2027-01-08 07:09:00,T1,occupied
2027-01-08 07:09:12,A1,clear
2027-01-08 07:10:00,A2,occupied
2027-01-08 07:12:00,C2,occupied
2027-01-08 07:12:00,T2,occupied
2027-01-08 07:12:12,T1,clear
2027-01-08 07:12:12,T4,clear
2027-01-08 07:14:50,B1,occupied
2027-01-08 07:15:02,T2,clear
2027-01-08 07:15:40,T3,occupied
2027-01-08 07:15:52,B1,clear
2027-01-08 07:18:00,T1,occupied
2027-01-08 07:18:12,A2,clear
2027-01-08 07:20:30,C1,occupied
2027-01-08 07:20:42,T3,clear
2027-01-08 07:21:00,T2,occupied
2027-01-08 07:21:10,T3,occupied
2027-01-08 07:21:12,T1,clear
2027-01-08 07:21:22,C2,clear
2027-01-08 07:21:30,T4,occupied
2027-01-08 07:21:42,C1,clear
2027-01-08 07:24:00,B2,occupied
2027-01-08 07:24:12,T2,clear
2027-01-08 07:25:20,D1,occupied
2027-01-08 07:25:32,T4,clear
2027-01-08 07:26:00,B1,occupied
2027-01-08 07:26:12,T3,clear
2027-01-08 07:26:40,T3,occupied
2027-01-08 07:26:52,B2,clear
2027-01-08 07:27:00,T2,occupied
2027-01-08 07:27:12,B1,clear
2027-01-08 07:29:50,T1,occupied
2027-01-08 07:30:02,T2,clear
2027-01-08 07:31:40,C1,occupied
2027-01-08 07:31:52,T3,clear
2027-01-08 07:32:40,A1,occupied
2027-01-08 07:32:40,T4,occupied
2027-01-08 07:32:52,C1,clear
2027-01-08 07:32:52,T1,clear
2027-01-08 07:36:40,D2,occupied
2027-01-08 07:36:52,T4,clear
2027-01-08 07:40:00,D1,clear
2027-01-08 07:45:00,A1,clear
2027-01-08 07:45:03,T3,occupied
2027-01-08 07:45:07,T3,clear
2027-01-08 07:50:00,D2,clear
