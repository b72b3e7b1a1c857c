23:10  the pages agree
  desk: storm is published (uk, weather): Storm closes roads
  desk: bill is published (uk, politics): Housing bill delayed
  old:  storm  off -> uk-1  re-sorted, with a score of 300
  old:  bill   off -> uk-2  re-sorted, with a score of 200
  new:  storm  off -> uk-1  fills an empty slot, with a score of 300
  new:  bill   off -> uk-2  fills an empty slot, with a score of 200

23:30  the pages agree
  desk: poll is published (uk, politics): Poll shows a tie
  old:  poll  off -> uk-3  re-sorted, with a score of 100
  new:  poll  off -> uk-3  fills an empty slot, with a score of 100

23:50  the pages differ in Wales
  desk: resigns is published (uk, politics): Prime minister resigns
  desk: cup is published (uk, sport): Cup tie goes to a replay
  old:  resigns  off -> uk-1   re-sorted, with a score of 500
  old:  cup      off -> uk-2   re-sorted, with a score of 300
  old:  storm    uk-1 -> uk-3  re-sorted, with a score of 236
  old:  bill     uk-2 -> uk-4  re-sorted, with a score of 174 [needless: a shuffle]
  old:  poll     uk-3 -> off   its topic is over the limit [needless: stay cut short at 20 min]
  new:  resigns  off -> uk-1   outscores storm, 500 to 236
  new:  cup      off -> uk-2   fills an empty slot, with a score of 300
  new:  storm    uk-1 -> uk-4  outscored by resigns, 500 to 236; fills an empty slot, with a score of 236
  new:  bill     uk-2 -> off   outscored by resigns, 500 to 174

     slot     old      score   held  new      score    held
     uk-1     resigns    500  0 min  resigns    500   0 min
     uk-2     cup        300  0 min  cup        300   0 min
  *  uk-3     storm      236  0 min  poll        93  20 min
  *  uk-4     bill       174  0 min  storm      236   0 min
     uk-5     (empty)                (empty)
     uk-6     (empty)                (empty)
     wales-1  (empty)                (empty)
     wales-2  (empty)                (empty)

The day, with a minimum stay of 30 min and a margin of 15%

                          old     new
  Moves                     8       7
    from slot to slot       2       1
  Needless moves            2       0
    stays cut short         1       0
    bounces                 0       0
    shuffles                1       0
  Average age on show  19 min  18 min
  Time out of order     0 min  10 min

         differing pages  time apart
  Wales                1      10 min
