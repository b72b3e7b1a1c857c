23:10 publish storm uk weather 3 Storm closes roads
23:10 publish bill uk politics 2 Housing bill delayed
23:30 publish poll uk politics 1 Poll shows a tie
23:50 publish resigns uk politics 5 Prime minister resigns
23:50 publish cup uk sport 3 Cup tie goes to a replay
