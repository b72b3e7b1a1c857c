old:  ni-1  from 22:01   3 min
old:  ni-2  from 22:04   1 min
old:  ni-1  from 22:12  68 min
new:  ni-2  from 22:01   4 min
new:  ni-1  from 22:12  68 min
