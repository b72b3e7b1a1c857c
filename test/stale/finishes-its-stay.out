old:  uk-1  from 20:00  240 min
new:  uk-1  from 20:00   60 min
new:  uk-1  from 22:50   30 min
