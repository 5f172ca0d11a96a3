02:00:00 connect db1
02:00:03 lock orders
02:00:06 copy orders
02:00:09 unlock orders
02:00:12 debug pool=4
02:00:15 lock invoices
02:00:18 copy invoices
02:00:21 unlock invoices
02:00:24 upload backup.tar
02:00:27 disconnect db1
