23:20  the pages agree
  desk: lead is published (uk, world): Ceasefire is agreed
  desk: strike is published (uk, business): Rail strike begins
  desk: appeal is published (uk, weather): How to help flooded towns
  desk: appeal is pinned to uk-3
  desk: lists is published (uk, health): Waiting lists fall
  desk: hoard is published (uk, culture): Roman silver is dug up
  desk: comet is published (uk, science): How to see the comet
  old:  lead    off -> uk-1  re-sorted, with a score of 500
  old:  strike  off -> uk-2  re-sorted, with a score of 400
  old:  appeal  off -> uk-3  pinned by an editor
  old:  lists   off -> uk-4  re-sorted, with a score of 300
  old:  hoard   off -> uk-5  re-sorted, with a score of 200
  old:  comet   off -> uk-6  re-sorted, with a score of 100
  new:  lead    off -> uk-1  fills an empty slot, with a score of 500
  new:  strike  off -> uk-2  fills an empty slot, with a score of 400
  new:  appeal  off -> uk-3  pinned by an editor
  new:  lists   off -> uk-4  fills an empty slot, with a score of 300
  new:  hoard   off -> uk-5  fills an empty slot, with a score of 200
  new:  comet   off -> uk-6  fills an empty slot, with a score of 100

23:50  the pages agree
  desk: trial is published (uk, crime): Charity boss is found guilty
  old:  trial   off -> uk-1   re-sorted, with a score of 500
  old:  hoard   uk-5 -> uk-2  re-sorted, with a score of 450 [needless: a shuffle]
  old:  lead    uk-1 -> uk-4  re-sorted, with a score of 429
  old:  strike  uk-2 -> uk-5  re-sorted, with a score of 360 [needless: a shuffle]
  old:  lists   uk-4 -> uk-6  re-sorted, with a score of 270 [needless: a shuffle]
  old:  comet   uk-6 -> off   re-sorted, and its score of 92 isn't enough
  new:  trial   off -> uk-1   outscores lead, 500 to 429
  new:  hoard   uk-5 -> uk-2  overtakes strike, 450 to 360 [needless: a shuffle]
  new:  lead    uk-1 -> uk-4  outscored by trial, 500 to 429; outscores comet, 429 to 92; overtakes lists, 429 to 270
  new:  strike  uk-2 -> uk-5  overtaken by hoard, 450 to 360 [needless: a shuffle]
  new:  lists   uk-4 -> uk-6  overtaken by lead, 429 to 270 [needless: a shuffle]
  new:  comet   uk-6 -> off   outscored by lead, 429 to 92

The day, with a minimum stay of 30 min, a margin of 15% and overtaking at 15%

                          old     new
  Moves                    12      12
    from slot to slot       4       4
  Needless moves            3       3
    stays cut short         0       0
    bounces                 0       0
    shuffles                3       3
  Average age on show  18 min  18 min
  Time out of order     0 min   0 min

           differing pages  time apart
  England                0       0 min
