22:50 publish vote uk politics 3 MPs vote on housing
23:20 publish cup uk sport 4 Cup tie goes to a replay
23:21 pin cup uk-1
23:25 readers vote 100000
23:25 breaking vote
23:55 unpin cup
