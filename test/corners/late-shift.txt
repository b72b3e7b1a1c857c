# Late shift

23:30 publish ferry scotland weather 2 Ferries cancelled
23:35 publish snow scotland weather 2 Snow shuts the A9
23:45 publish bill uk politics 1 Housing bill delayed
23:50 publish rates uk business 4 Rates held
23:52 unpin rates
