23:30  the pages agree
  desk: ferry is published (scotland, weather): Ferries cancelled
  old:  ferry  off -> scotland-1  re-sorted, with a score of 200
  new:  ferry  off -> scotland-1  fills an empty slot, with a score of 200

23:35  the pages differ in Scotland
  desk: snow is published (scotland, weather): Snow shuts the A9
  old:  snow   off -> scotland-1  re-sorted, with a score of 200
  old:  ferry  scotland-1 -> off  its topic is over the limit [needless: stay cut short at 5 min]

     slot        old      score   held  new      score   held
     uk-1        (empty)                (empty)
     uk-2        (empty)                (empty)
     uk-3        (empty)                (empty)
     uk-4        (empty)                (empty)
     uk-5        (empty)                (empty)
     uk-6        (empty)                (empty)
  *  scotland-1  snow       200  0 min  ferry      196  5 min
     scotland-2  (empty)                (empty)

23:40  the pages agree
  new:  snow   off -> scotland-1  outscores ferry, 197 to 191
  new:  ferry  scotland-1 -> off  outscored by snow, 197 to 191

23:45  the pages agree
  desk: bill is published (uk, politics): Housing bill delayed
  old:  bill  off -> uk-1  re-sorted, with a score of 100
  new:  bill  off -> uk-1  fills an empty slot, with a score of 100

23:50  the pages differ in every edition
  desk: rates is published (uk, business): Rates held
  old:  rates  off -> uk-1        re-sorted, with a score of 400
  old:  bill   uk-1 -> uk-2       re-sorted, with a score of 97 [needless: stay cut short at 5 min]
  old:  ferry  off -> scotland-1  re-sorted, with a score of 187 [needless: back after 15 min]
  old:  snow   scotland-1 -> off  its topic is over the limit
  new:  rates  off -> uk-2        fills an empty slot, with a score of 400

     slot        old      score   held  new      score    held
  *  uk-1        rates      400  0 min  bill        97   5 min
  *  uk-2        bill        97  0 min  rates      400   0 min
     uk-3        (empty)                (empty)
     uk-4        (empty)                (empty)
     uk-5        (empty)                (empty)
     uk-6        (empty)                (empty)
     england-1   (empty)                (empty)
     england-2   (empty)                (empty)
  *  scotland-1  ferry      187  0 min  snow       188  10 min
     scotland-2  (empty)                (empty)
     wales-1     (empty)                (empty)
     wales-2     (empty)                (empty)
     ni-1        (empty)                (empty)
     ni-2        (empty)                (empty)

23:52  no moves, so the pages differ as before
  desk: rates is unpinned

The day, with a minimum stay of 10 min and a margin of 0%

                         old     new
  Moves                    8       5
    from slot to slot      1       0
  Needless moves           3       0
    stays cut short        2       0
    bounces                1       0
    shuffles               0       0
  Average age on show  9 min   8 min
  Time out of order    0 min  10 min

                    differing pages  time apart
  England                         1      10 min
  Scotland                        2      15 min
  Wales                           1      10 min
  Northern Ireland                1      10 min
