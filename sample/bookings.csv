booking,guest,room,kind,arrives,leaves,rate
B101,Ana Costa,101,night,2027-01-06 18:20,2027-01-08 11:00,129.00
B102,Wei Zhang,108,day,2027-01-07 08:30,2027-01-07 15:00,99.00
B103,Priya Nair,108,night,2027-01-07 19:45,2027-01-08 06:00,99.00
B104,Ngozi Okafor,214,night,2027-01-07 14:10,2027-01-09 11:00,149.00
B105,Tom Lindqvist,220,night,2027-01-07 16:00,2027-01-08 11:00,129.00
B106,Sofia Marin,226,night,2027-01-05 21:00,2027-01-07 11:00,119.00
B107,Hana Sato,233,night,2027-01-07 17:30,2027-01-08 11:00,139.00
B108,Luc Moreau,318,night,2027-01-07 15:00,2027-01-08 11:00,129.00
B109,Omar Haddad,421,night,2027-01-07 13:00,2027-01-08 09:00,159.00
B110,Nordair crew 1,501,crew,2027-01-07 06:15,2027-01-08 01:30,89.00
B111,Nordair crew 2,502,crew,2027-01-07 06:15,2027-01-07 17:00,89.00
B112,Pacifica crew 1,502,crew,2027-01-07 20:30,2027-01-08 14:00,89.00
B113,Erik Novak,509,night,2027-01-06 16:00,2027-01-07 12:00,129.00
B113,Erik Novak,510,night,2027-01-07 12:00,2027-01-09 11:00,129.00
