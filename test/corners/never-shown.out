old:  ni-1         from 23:45  15 min
new:  never shown
