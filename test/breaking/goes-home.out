old:  uk-6     from 23:00   6 min
old:  wales-1  from 23:06  54 min
new:  uk-6     from 23:00   8 min
new:  wales-1  from 23:08  52 min
