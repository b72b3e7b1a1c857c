old:  uk-1  from 20:00  240 min
new:  uk-1  from 20:00   50 min
new:  uk-1  from 21:25   65 min
