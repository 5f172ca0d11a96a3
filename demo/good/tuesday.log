02:00:00 connect db1
02:00:03 debug pool=4
02:00:06 lock orders
02:00:09 copy orders
02:00:12 unlock orders
02:00:15 upload backup.tar
02:00:18 disconnect db1
