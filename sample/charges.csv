charge,room,time,item,amount
C201,101,2027-01-07 08:10,breakfast,21.00
C202,412,2027-01-07 13:20,parking,24.00
C203,214,2027-01-07 15:05,laundry,12.00
C204,220,2027-01-07 19:32,restaurant,46.80
C205,220,2027-01-07 19:33,restaurant,46.80
C206,305,2027-01-07 20:15,room service,31.50
C207,101,2027-01-07 21:00,minibar,8.00
C208,101,2027-01-07 21:20,minibar,-8.00
C209,101,2027-01-08 02:00,room,129.00
C210,108,2027-01-08 02:00,room,99.00
C211,108,2027-01-08 02:00,room,99.00
C212,214,2027-01-08 02:00,room,149.00
C213,220,2027-01-08 02:00,room,129.00
C214,233,2027-01-08 02:00,room,193.00
C215,318,2027-01-08 02:00,room,129.00
C216,412,2027-01-08 02:00,room,159.00
C217,501,2027-01-08 02:00,room,89.00
C218,502,2027-01-08 02:00,room,89.00
C219,502,2027-01-08 02:00,room,89.00
C220,510,2027-01-08 02:00,room,129.00
