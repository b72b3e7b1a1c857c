23:40 publish a ni politics 3 A
23:40 publish b ni sport 5 B
23:40 publish c ni crime 1 C
23:40 breaking a
23:40 breaking b
23:40 breaking c
23:50 publish d ni health 2 D
23:50 breaking d
