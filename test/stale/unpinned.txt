21:00 publish trams england business 3 Leeds tram line gets the go-ahead
21:00 pin trams england-2
22:15 unpin trams
23:05 pin trams uk-3
23:45 unpin trams
