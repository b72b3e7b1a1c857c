20:00 publish talks uk world 4 Talks resume
22:50 pin talks uk-1
22:55 unpin talks
