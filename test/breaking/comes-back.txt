23:30 publish talks ni politics 5 Talks collapse
23:30 breaking talks
23:31 publish cup ni sport 1 Cup tie is off
23:31 breaking cup
23:35 publish fire ni crime 3 Fire at the docks
23:35 breaking fire
23:45 withdraw fire
