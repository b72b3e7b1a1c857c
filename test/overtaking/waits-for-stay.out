old:  wales-1  from 22:15  105 min
new:  wales-2  from 22:15   35 min
new:  wales-1  from 22:50   70 min
