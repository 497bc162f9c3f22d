title,old,new
12,12-104,12-204
12,12-105,12-205
