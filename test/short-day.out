23:00  the pages agree
  desk: budget is published (uk, politics): Chancellor sets out budget
  desk: cup is published (uk, sport): Holders out of the cup
  desk: ferry is published (scotland, business): Island ferries cancelled
  old:  budget  off -> uk-1        re-sorted, with a score of 400
  old:  cup     off -> uk-2        re-sorted, with a score of 300
  old:  ferry   off -> scotland-1  re-sorted, with a score of 200
  new:  budget  off -> uk-1        fills an empty slot, with a score of 400
  new:  cup     off -> uk-2        fills an empty slot, with a score of 300
  new:  ferry   off -> scotland-1  fills an empty slot, with a score of 200

23:05  the pages differ in every edition
  desk: fire is published (uk, crime): Warehouse fire
  desk: fire is breaking news
  old:  fire    off -> uk-1   breaking news
  old:  budget  uk-1 -> uk-2  displaced by breaking news, fire; re-sorted, with a score of 390
  old:  cup     uk-2 -> uk-3  re-sorted, with a score of 293 [needless: stay cut short at 5 min]
  new:  fire    off -> uk-1   breaking news
  new:  budget  uk-1 -> uk-3  displaced by breaking news, fire; fills an empty slot, with a score of 390

     slot        old      score   held  new      score   held
     uk-1        fire       450  0 min  fire       450  0 min
  *  uk-2        budget     390  0 min  cup        293  5 min
  *  uk-3        cup        293  0 min  budget     390  0 min
     uk-4        (empty)                (empty)
     uk-5        (empty)                (empty)
     uk-6        (empty)                (empty)
     england-1   (empty)                (empty)
     england-2   (empty)                (empty)
     scotland-1  ferry      196  5 min  ferry      196  5 min
     scotland-2  (empty)                (empty)
     wales-1     (empty)                (empty)
     wales-2     (empty)                (empty)
     ni-1        (empty)                (empty)
     ni-2        (empty)                (empty)

23:12  the pages agree
  desk: ferry is pinned to uk-2
  old:  ferry   scotland-1 -> uk-2  pinned by an editor
  old:  budget  uk-2 -> uk-3        displaced by the pin on ferry; re-sorted, with a score of 380
  old:  cup     uk-3 -> uk-4        re-sorted, with a score of 284 [needless: stay cut short at 7 min]
  new:  ferry   scotland-1 -> uk-2  pinned by an editor
  new:  cup     uk-2 -> uk-4        displaced by the pin on ferry; fills an empty slot, with a score of 284

23:20  the pages differ in every edition
  desk: ferry is withdrawn
  old:  budget  uk-3 -> uk-2  re-sorted, with a score of 369 [needless: stay cut short at 8 min]
  old:  cup     uk-4 -> uk-3  re-sorted, with a score of 274 [needless: stay cut short at 8 min]
  old:  ferry   uk-2 -> off   withdrawn
  new:  ferry   uk-2 -> off   withdrawn

     slot        old      score    held  new      score    held
     uk-1        fire       416  15 min  fire       416  15 min
  *  uk-2        budget     369   0 min  (empty)
  *  uk-3        cup        274   0 min  budget     369  15 min
  *  uk-4        (empty)                 cup        274   8 min
     uk-5        (empty)                 (empty)
     uk-6        (empty)                 (empty)
     england-1   (empty)                 (empty)
     england-2   (empty)                 (empty)
     scotland-1  (empty)                 (empty)
     scotland-2  (empty)                 (empty)
     wales-1     (empty)                 (empty)
     wales-2     (empty)                 (empty)
     ni-1        (empty)                 (empty)
     ni-2        (empty)                 (empty)

23:21  no moves, so the pages differ as before
  desk: ferry is pinned to uk-1, but it has been withdrawn

The day, with a minimum stay of 30 min and a margin of 15%

                          old     new
  Moves                    12       8
    from slot to slot       7       3
  Needless moves            4       0
    stays cut short         4       0
    bounces                 0       0
    shuffles                0       0
  Average age on show  26 min  26 min
  Time out of order     0 min   0 min

                    differing pages  time apart
  England                         2      47 min
  Scotland                        2      47 min
  Wales                           2      47 min
  Northern Ireland                2      47 min
