23:00 publish resigns uk politics 5 Minister resigns
23:20 publish bill uk politics 1 Housing bill delayed
23:20 publish poll uk politics 1 Poll shows a tie
23:20 pin bill uk-5
23:20 pin poll uk-6
