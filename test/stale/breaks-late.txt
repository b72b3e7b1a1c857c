20:00 publish vote uk politics 4 MPs debate housing bill
21:25 breaking vote
