22:50 publish ferries scotland weather 5 Island ferries cancelled
22:50 publish whisky scotland business 4 Whisky exports reach a record
23:30 publish snow scotland weather 1 Snow on high ground
23:50 publish curling scotland sport 2 Perth rink reaches the final
23:50 pin curling scotland-2
