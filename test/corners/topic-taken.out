23:00  the pages agree
  desk: steel is published (wales, business): Steelworks to close
  desk: rugby is published (wales, sport): Captain out of the squad
  old:  steel  off -> wales-1  re-sorted, with a score of 500
  old:  rugby  off -> wales-2  re-sorted, with a score of 300
  new:  steel  off -> wales-1  fills an empty slot, with a score of 500
  new:  rugby  off -> wales-2  fills an empty slot, with a score of 300

23:50  the pages agree
  desk: darts is published (wales, sport): Darts final tonight
  desk: darts is pinned to wales-1
  old:  darts  off -> wales-1      pinned by an editor
  old:  steel  wales-1 -> wales-2  displaced by the pin on darts; re-sorted, with a score of 419
  old:  rugby  wales-2 -> off      its topic is over the limit
  new:  darts  off -> wales-1      pinned by an editor
  new:  steel  wales-1 -> wales-2  displaced by the pin on darts; fills an empty slot, with a score of 419
  new:  rugby  wales-2 -> off      its topic is over the limit

The day, with a minimum stay of 30 min and a margin of 15%

                          old     new
  Moves                     5       5
    from slot to slot       1       1
  Needless moves            0       0
    stays cut short         0       0
    bounces                 0       0
    shuffles                0       0
  Average age on show  25 min  25 min
  Time out of order     0 min   0 min

         differing pages  time apart
  Wales                0       0 min
