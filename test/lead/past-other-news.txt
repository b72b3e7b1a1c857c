23:10 publish storm uk weather 2 Storm closes roads
23:10 pin storm uk-1
23:10 publish fire uk crime 2 Warehouse fire
23:10 breaking fire
23:15 publish quake uk world 5 Quake hits coast
23:15 breaking quake
23:45 unpin storm
