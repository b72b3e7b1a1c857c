22:50  the pages agree
  desk: steel is published (wales, business): Furnace plan promises 400 jobs
  desk: senedd is published (wales, politics): Senedd recalled over floods
  old:  steel   off -> wales-1  re-sorted, with a score of 500
  old:  senedd  off -> wales-2  re-sorted, with a score of 400
  new:  steel   off -> wales-1  fills an empty slot, with a score of 500
  new:  senedd  off -> wales-2  fills an empty slot, with a score of 400

23:20  the pages agree
  desk: choir is published (wales, culture): Valleys choir tops the chart

23:50  the pages differ in Wales
  new:  choir   off -> wales-1  fills an empty slot, with a score of 97
  new:  steel   wales-1 -> off  too old, at 60 min
  new:  senedd  wales-2 -> off  too old, at 60 min

     slot     old      score    held  new      score   held
     uk-1     (empty)                 (empty)
     uk-2     (empty)                 (empty)
     uk-3     (empty)                 (empty)
     uk-4     (empty)                 (empty)
     uk-5     (empty)                 (empty)
     uk-6     (empty)                 (empty)
  *  wales-1  steel      405  60 min  choir       97  0 min
  *  wales-2  senedd     324  60 min  (empty)

The day, with a minimum stay of 30 min, a margin of 15% and a maximum age of 60 min

                          old     new
  Moves                     2       5
    from slot to slot       0       0
  Needless moves            0       0
    stays cut short         0       0
    bounces                 0       0
    shuffles                0       0
  Average age on show  34 min  29 min
  Time out of order     0 min   0 min

         differing pages  time apart
  Wales                1      10 min
