02:00:00 connect db1
02:00:03 unchanged since tuesday
02:00:06 disconnect db1
