22:50  the pages agree
  desk: ferries is published (scotland, weather): Island ferries cancelled
  desk: whisky is published (scotland, business): Whisky exports reach a record
  old:  ferries  off -> scotland-1  re-sorted, with a score of 500
  old:  whisky   off -> scotland-2  re-sorted, with a score of 400
  new:  ferries  off -> scotland-1  fills an empty slot, with a score of 500
  new:  whisky   off -> scotland-2  fills an empty slot, with a score of 400

23:30  the pages agree
  desk: snow is published (scotland, weather): Snow on high ground

23:50  the pages differ in Scotland
  desk: curling is published (scotland, sport): Perth rink reaches the final
  desk: curling is pinned to scotland-2
  old:  curling  off -> scotland-2  pinned by an editor
  old:  whisky   scotland-2 -> off  displaced by the pin on curling
  new:  snow     off -> scotland-1  fills an empty slot, with a score of 94
  new:  curling  off -> scotland-2  pinned by an editor
  new:  ferries  scotland-1 -> off  too old, at 60 min
  new:  whisky   scotland-2 -> off  displaced by the pin on curling

     slot        old      score    held  new      score   held
     uk-1        (empty)                 (empty)
     uk-2        (empty)                 (empty)
     uk-3        (empty)                 (empty)
     uk-4        (empty)                 (empty)
     uk-5        (empty)                 (empty)
     uk-6        (empty)                 (empty)
  *  scotland-1  ferries    382  60 min  snow        94  0 min
     scotland-2  curling    200   0 min  curling    200  0 min

The day, with a minimum stay of 30 min, a margin of 15% and a maximum age of 60 min

                          old     new
  Moves                     4       6
    from slot to slot       0       0
  Needless moves            0       0
    stays cut short         0       0
    bounces                 0       0
    shuffles                0       0
  Average age on show  30 min  27 min
  Time out of order     0 min   0 min

            differing pages  time apart
  Scotland                1      10 min
