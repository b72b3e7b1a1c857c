23:10 publish storm uk weather 3 Storm closes roads
23:10 publish bill uk politics 2 Housing bill delayed
23:10 publish poll uk politics 2 Poll shows a tie
23:50 publish resigns uk politics 5 Prime minister resigns
23:50 publish otter uk science 1 Otter seen in canal
23:50 withdraw storm
