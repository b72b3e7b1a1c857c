23:00  the pages agree
  desk: steel is published (wales, business): Furnace plan promises jobs
  desk: choir is published (wales, culture): Choir tops the chart
  old:  steel  off -> wales-1  re-sorted, with a score of 300
  old:  choir  off -> wales-2  re-sorted, with a score of 200
  new:  steel  off -> wales-1  fills an empty slot, with a score of 300
  new:  choir  off -> wales-2  fills an empty slot, with a score of 200

23:30  the pages agree
  desk: rescue is published (wales, weather): Forty rescued from floods
  old:  rescue  off -> wales-1      re-sorted, with a score of 500
  old:  steel   wales-1 -> wales-2  re-sorted, with a score of 270 [needless: a shuffle]
  old:  choir   wales-2 -> off      re-sorted, and its score of 184 isn't enough
  new:  rescue  off -> wales-1      outscores choir, 500 to 184; overtakes steel, 500 to 270
  new:  steel   wales-1 -> wales-2  overtaken by rescue, 500 to 270 [needless: a shuffle]
  new:  choir   wales-2 -> off      outscored by rescue, 500 to 184

The day, with a minimum stay of 30 min, a margin of 15% and overtaking at 15%

                          old     new
  Moves                     5       5
    from slot to slot       1       1
  Needless moves            1       1
    stays cut short         0       0
    bounces                 0       0
    shuffles                1       1
  Average age on show  22 min  22 min
  Time out of order     0 min   0 min

         differing pages  time apart
  Wales                0       0 min
