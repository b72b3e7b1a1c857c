22:43  the pages agree
  desk: lough is published (ni, science): Algae returns to Lough Neagh
  old:  lough  off -> ni-1  re-sorted, with a score of 300
  new:  lough  off -> ni-1  fills an empty slot, with a score of 300

23:50  the pages differ in Northern Ireland
  new:  lough  ni-1 -> off  too old, at 67 min

     slot  old      score    held  new      score  held
     uk-1  (empty)                 (empty)
     uk-2  (empty)                 (empty)
     uk-3  (empty)                 (empty)
     uk-4  (empty)                 (empty)
     uk-5  (empty)                 (empty)
     uk-6  (empty)                 (empty)
  *  ni-1  lough      250  67 min  (empty)
     ni-2  (empty)                 (empty)

The day, with a minimum stay of 30 min, a margin of 15% and a maximum age of 60 min

                          old     new
  Moves                     1       2
    from slot to slot       0       0
  Needless moves            0       0
    stays cut short         0       0
    bounces                 0       0
    shuffles                0       0
  Average age on show  38 min  33 min
  Time out of order     0 min   0 min

                    differing pages  time apart
  Northern Ireland                1      10 min
