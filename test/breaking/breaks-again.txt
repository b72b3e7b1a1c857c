22:00 publish a ni politics 3 A
22:00 breaking a
22:01 publish b ni sport 3 B
22:01 breaking b
22:04 breaking a
22:05 publish c ni crime 3 C
22:05 breaking c
22:12 breaking b
