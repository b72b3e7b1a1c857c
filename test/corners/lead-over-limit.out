23:00  the pages agree
  desk: resigns is published (uk, politics): Minister resigns
  old:  resigns  off -> uk-1  re-sorted, with a score of 500
  new:  resigns  off -> uk-1  fills an empty slot, with a score of 500

23:20  the pages differ in Northern Ireland
  desk: bill is published (uk, politics): Housing bill delayed
  desk: poll is published (uk, politics): Poll shows a tie
  desk: bill is pinned to uk-5
  desk: poll is pinned to uk-6
  old:  bill     off -> uk-5  pinned by an editor
  old:  poll     off -> uk-6  pinned by an editor
  old:  resigns  uk-1 -> off  its topic is over the limit [needless: stay cut short at 20 min]
  new:  bill     off -> uk-5  pinned by an editor
  new:  poll     off -> uk-6  pinned by an editor

     slot  old      score   held  new      score    held
  *  uk-1  (empty)                resigns    451  20 min
     uk-2  (empty)                (empty)
     uk-3  (empty)                (empty)
     uk-4  (empty)                (empty)
     uk-5  bill       100  0 min  bill       100   0 min
     uk-6  poll       100  0 min  poll       100   0 min
     ni-1  (empty)                (empty)
     ni-2  (empty)                (empty)

23:30  the pages agree
  new:  resigns  uk-1 -> off  its topic is over the limit

The day, with a minimum stay of 30 min and a margin of 15%

                          old     new
  Moves                     4       4
    from slot to slot       0       0
  Needless moves            1       0
    stays cut short         1       0
    bounces                 0       0
    shuffles                0       0
  Average age on show  17 min  18 min
  Time out of order     0 min   0 min

                    differing pages  time apart
  Northern Ireland                1      10 min
