room,time,state
440,2027-01-07 09:40,occupied
101,2027-01-07 10:05,occupied
108,2027-01-07 10:20,occupied
509,2027-01-07 10:40,occupied
305,2027-01-07 11:00,empty
501,2027-01-07 11:30,occupied
226,2027-01-07 13:15,occupied
214,2027-01-07 16:00,occupied
108,2027-01-07 16:10,empty
502,2027-01-07 16:30,empty
318,2027-01-07 18:00,empty
214,2027-01-07 21:40,empty
220,2027-01-07 21:45,occupied
226,2027-01-07 21:50,occupied
305,2027-01-07 22:05,occupied
318,2027-01-07 22:15,empty
412,2027-01-07 22:25,empty
421,2027-01-07 22:30,occupied
509,2027-01-07 23:00,empty
510,2027-01-07 23:02,occupied
501,2027-01-07 23:15,empty
