23:00 publish budget uk politics 4 Chancellor sets out budget
23:00 publish cup uk sport 3 Holders out of the cup
23:00 publish ferry scotland business 2 Island ferries cancelled
23:05 publish fire uk crime 3 Warehouse fire
23:05 breaking fire
23:12 pin ferry uk-2
23:20 withdraw ferry
23:21 pin ferry uk-1
