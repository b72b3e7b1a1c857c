old:  wales-2  from 23:00  30 min
old:  wales-1  from 23:30  30 min
new:  wales-2  from 23:00  60 min
