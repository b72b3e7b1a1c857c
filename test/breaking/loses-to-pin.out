23:40  the pages agree
  desk: a is published (scotland, politics): A
  desk: a is breaking news
  old:  a  off -> scotland-1  breaking news
  new:  a  off -> scotland-1  breaking news

23:42  the pages differ in Scotland
  desk: b is published (scotland, sport): B
  desk: b is breaking news
  old:  b  off -> scotland-1         breaking news
  old:  a  scotland-1 -> scotland-2  displaced by breaking news, b; breaking news
  new:  b  off -> scotland-2         breaking news

     slot        old      score   held  new      score   held
     uk-1        (empty)                (empty)
     uk-2        (empty)                (empty)
     uk-3        (empty)                (empty)
     uk-4        (empty)                (empty)
     uk-5        (empty)                (empty)
     uk-6        (empty)                (empty)
  *  scotland-1  b          450  0 min  a          447  2 min
  *  scotland-2  a          447  0 min  b          450  0 min

23:45  the pages agree
  desk: c is published (scotland, health): C
  desk: c is pinned to scotland-2
  old:  c  off -> scotland-2         pinned by an editor
  old:  a  scotland-2 -> off         displaced by the pin on c
  new:  b  scotland-2 -> scotland-1  displaced by the pin on c; breaking news
  new:  c  off -> scotland-2         pinned by an editor
  new:  a  scotland-1 -> off         displaced by breaking news, b

The day, with a minimum stay of 30 min and a margin of 15%

                         old    new
  Moves                    5      5
    from slot to slot      1      1
  Needless moves           0      0
    stays cut short        0      0
    bounces                0      0
    shuffles               0      0
  Average age on show  7 min  7 min
  Time out of order    0 min  0 min

            differing pages  time apart
  Scotland                1       3 min
