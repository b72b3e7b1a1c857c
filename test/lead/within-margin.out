old:  uk-1  from 23:30  30 min
new:  uk-3  from 23:40  20 min
