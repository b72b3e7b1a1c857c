23:40 publish darts ni sport 1 Darts final tonight
23:45 publish cup ni sport 5 Cup final abandoned
