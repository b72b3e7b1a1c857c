23:00 publish storm uk weather 3 Storm closes roads
23:00 publish bill uk politics 3 Housing bill delayed
23:00 publish poll uk politics 3 Poll shows a tie
23:30 publish resigns uk politics 4 Minister resigns
23:30 withdraw storm
