22:30 publish blast uk crime 5 Blast reported
22:30 breaking blast
22:40 publish otter uk science 1 Otter seen in canal
23:10 publish quake uk world 5 Quake hits coast
23:10 breaking quake
23:15 withdraw blast
