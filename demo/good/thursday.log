02:00:00 connect db1
02:00:03 lock users
02:00:06 copy users
02:00:09 unlock users
02:00:12 lock orders
02:00:15 copy orders
02:00:18 unlock orders
02:00:21 lock invoices
02:00:24 copy invoices
02:00:27 unlock invoices
02:00:30 upload backup.tar
02:00:33 disconnect db1
