21:00  the pages agree
  desk: trams is published (england, business): Leeds tram line gets the go-ahead
  desk: trams is pinned to england-2
  old:  trams  off -> england-2  pinned by an editor
  new:  trams  off -> england-2  pinned by an editor

22:15  the pages differ in England
  desk: trams is unpinned
  old:  trams  england-2 -> england-1  re-sorted, with a score of 231 [needless: a shuffle]
  new:  trams  england-2 -> off        too old, at 75 min

     slot       old      score   held  new      score  held
     uk-1       (empty)                (empty)
     uk-2       (empty)                (empty)
     uk-3       (empty)                (empty)
     uk-4       (empty)                (empty)
     uk-5       (empty)                (empty)
     uk-6       (empty)                (empty)
  *  england-1  trams      231  0 min  (empty)
     england-2  (empty)                (empty)

23:05  the pages agree
  desk: trams is pinned to uk-3
  old:  trams  england-1 -> uk-3  pinned by an editor
  new:  trams  off -> uk-3        pinned by an editor

23:45  the pages differ in England
  desk: trams is unpinned
  old:  trams  uk-3 -> england-1  no longer pinned to a UK slot; re-sorted, with a score of 171
  new:  trams  uk-3 -> off        too old, at 165 min

     slot       old      score   held  new      score  held
     uk-1       (empty)                (empty)
     uk-2       (empty)                (empty)
     uk-3       (empty)                (empty)
     uk-4       (empty)                (empty)
     uk-5       (empty)                (empty)
     uk-6       (empty)                (empty)
  *  england-1  trams      171  0 min  (empty)
     england-2  (empty)                (empty)

The day, with a minimum stay of 30 min, a margin of 15% and a maximum age of 60 min

                          old     new
  Moves                     4       4
    from slot to slot       3       0
  Needless moves            1       0
    stays cut short         0       0
    bounces                 0       0
    shuffles                1       0
  Average age on show  89 min  74 min
  Time out of order     0 min   0 min

           differing pages  time apart
  England                2      65 min
