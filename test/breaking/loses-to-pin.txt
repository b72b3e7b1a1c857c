23:40 publish a scotland politics 3 A
23:40 breaking a
23:42 publish b scotland sport 3 B
23:42 breaking b
23:45 publish c scotland health 2 C
23:45 pin c scotland-2
