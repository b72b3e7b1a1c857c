22:50  the pages agree
  desk: vote is published (uk, politics): MPs vote on housing
  old:  vote  off -> uk-1  re-sorted, with a score of 300
  new:  vote  off -> uk-1  fills an empty slot, with a score of 300

23:20  the pages agree
  desk: cup is published (uk, sport): Cup tie goes to a replay
  old:  cup   off -> uk-1   re-sorted, with a score of 400
  old:  vote  uk-1 -> uk-2  re-sorted, with a score of 257
  new:  cup   off -> uk-1   outscores vote, 400 to 257
  new:  vote  uk-1 -> uk-2  outscored by cup, 400 to 257; fills an empty slot, with a score of 257

23:21  the pages agree
  desk: cup is pinned to uk-1

23:25  the pages agree
  desk: vote is breaking news

23:55  the pages agree
  desk: cup is unpinned
  old:  vote  uk-2 -> uk-1  re-sorted while it's breaking, with a score of 533 [needless: back after 35 min]
  old:  cup   uk-1 -> uk-2  re-sorted, with a score of 324
  new:  vote  uk-2 -> uk-1  the best story free to lead; breaking news [needless: back after 35 min]
  new:  cup   uk-1 -> uk-2  outscored by vote, 533 to 324; fills an empty slot, with a score of 324

The day, with a minimum stay of 30 min and a margin of 15%

                          old     new
  Moves                     5       5
    from slot to slot       3       3
  Needless moves            1       1
    stays cut short         0       0
    bounces                 1       1
    shuffles                0       0
  Average age on show  29 min  29 min
  Time out of order     0 min   0 min

            differing pages  time apart
  Scotland                0       0 min
