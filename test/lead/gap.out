22:30  the pages agree
  desk: blast is published (uk, crime): Blast reported
  desk: blast is breaking news
  old:  blast  off -> uk-1  breaking news
  new:  blast  off -> uk-1  breaking news

22:40  the pages agree
  desk: otter is published (uk, science): Otter seen in canal
  old:  otter  off -> uk-2  re-sorted, with a score of 100
  new:  otter  off -> uk-2  fills an empty slot, with a score of 100

23:10  the pages differ in England
  desk: quake is published (uk, world): Quake hits coast
  desk: quake is breaking news
  old:  quake  off -> uk-1   breaking news
  old:  blast  uk-1 -> uk-2  displaced by breaking news, quake; breaking news
  old:  otter  uk-2 -> uk-3  displaced by breaking news, blast; re-sorted, with a score of 92
  new:  quake  off -> uk-2   breaking news
  new:  otter  uk-2 -> uk-3  displaced by breaking news, quake; fills an empty slot, with a score of 92

     slot       old      score   held  new      score    held
  *  uk-1       quake      750  0 min  blast      613  40 min
  *  uk-2       blast      613  0 min  quake      750   0 min
     uk-3       otter       92  0 min  otter       92   0 min
     uk-4       (empty)                (empty)
     uk-5       (empty)                (empty)
     uk-6       (empty)                (empty)
     england-1  (empty)                (empty)
     england-2  (empty)                (empty)

23:15  the pages differ in England
  desk: blast is withdrawn
  old:  otter  uk-3 -> uk-2  re-sorted, with a score of 91 [needless: stay cut short at 5 min]
  old:  blast  uk-2 -> off   withdrawn
  new:  blast  uk-1 -> off   withdrawn

     slot       old      score   held  new      score   held
  *  uk-1       quake      731  5 min  (empty)
  *  uk-2       otter       91  0 min  quake      737  5 min
  *  uk-3       (empty)                otter       91  5 min
     uk-4       (empty)                (empty)
     uk-5       (empty)                (empty)
     uk-6       (empty)                (empty)
     england-1  (empty)                (empty)
     england-2  (empty)                (empty)

23:40  the pages differ in England
  new:  quake  uk-2 -> uk-1  the best story free to lead; breaking news

     slot       old      score    held  new      score    held
     uk-1       quake      644  30 min  quake      674   0 min
  *  uk-2       otter       85  25 min  (empty)
  *  uk-3       (empty)                 otter       85  30 min
     uk-4       (empty)                 (empty)
     uk-5       (empty)                 (empty)
     uk-6       (empty)                 (empty)
     england-1  (empty)                 (empty)
     england-2  (empty)                 (empty)

The day, with a minimum stay of 30 min and a margin of 15%

                          old     new
  Moves                     7       6
    from slot to slot       3       2
  Needless moves            1       0
    stays cut short         1       0
    bounces                 0       0
    shuffles                0       0
  Average age on show  30 min  30 min
  Time out of order     0 min   0 min

           differing pages  time apart
  England                3      50 min
