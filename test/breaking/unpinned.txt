22:00 publish a wales politics 3 A
22:00 breaking a
22:00 pin a wales-1
22:00 publish live wales sport 3 Live
22:00 pin live wales-2
22:05 publish c wales crime 5 C
22:05 breaking c
22:15 unpin a
