22:30  the pages agree
  desk: storm is published (uk, weather): Storm brings 90mph winds
  old:  storm  off -> uk-1  re-sorted, with a score of 500
  new:  storm  off -> uk-1  fills an empty slot, with a score of 500

23:10  the pages agree
  desk: retail is published (uk, business): Christmas sales were the best in six years
  old:  retail  off -> uk-2  re-sorted, with a score of 200
  new:  retail  off -> uk-2  fills an empty slot, with a score of 200

23:15  the pages agree
  desk: comet is published (uk, science): How to see the green comet
  old:  comet  off -> uk-3  re-sorted, with a score of 100
  new:  comet  off -> uk-3  fills an empty slot, with a score of 100

23:50  the pages differ in Scotland
  new:  retail  uk-2 -> uk-1  the best story free to lead; fills an empty slot, with a score of 174
  new:  storm   uk-1 -> off   too old, at 80 min

     slot        old      score    held  new      score    held
  *  uk-1        storm      313  80 min  retail     174   0 min
  *  uk-2        retail     174  40 min  (empty)
     uk-3        comet       91  35 min  comet       91  35 min
     uk-4        (empty)                 (empty)
     uk-5        (empty)                 (empty)
     uk-6        (empty)                 (empty)
     scotland-1  (empty)                 (empty)
     scotland-2  (empty)                 (empty)

The day, with a minimum stay of 30 min, a margin of 15%, overtaking at 25% and a maximum age of 80 min

                          old     new
  Moves                     3       5
    from slot to slot       0       1
  Needless moves            0       0
    stays cut short         0       0
    bounces                 0       0
    shuffles                0       0
  Average age on show  33 min  30 min
  Time out of order     0 min   0 min

            differing pages  time apart
  Scotland                1      10 min
