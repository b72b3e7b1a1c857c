23:40 publish live wales politics 3 Election night live
23:40 pin live wales-1
23:41 publish coach wales sport 1 Coach steps down
23:41 breaking coach
23:45 publish crash wales crime 5 Trains collide
23:45 breaking crash
