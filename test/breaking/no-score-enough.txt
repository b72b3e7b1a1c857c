22:50 publish flood wales weather 1 Lane flooded
22:50 breaking flood
22:55 publish crash wales crime 1 Van hits a bollard
22:55 breaking crash
23:00 publish senedd wales politics 5 First minister resigns
23:00 pin senedd wales-1
23:10 unpin senedd
