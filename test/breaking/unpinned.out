old:  wales-1  from 22:15  105 min
new:  wales-1  from 22:15  105 min
