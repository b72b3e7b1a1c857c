23:40  the pages agree
  desk: live is published (wales, politics): Election night live
  desk: live is pinned to wales-1
  old:  live  off -> wales-1  pinned by an editor
  new:  live  off -> wales-1  pinned by an editor

23:41  the pages agree
  desk: coach is published (wales, sport): Coach steps down
  desk: coach is breaking news
  old:  coach  off -> wales-2  breaking news
  new:  coach  off -> wales-2  breaking news

23:45  the pages agree
  desk: crash is published (wales, crime): Trains collide
  desk: crash is breaking news
  old:  crash  off -> wales-2  breaking news
  old:  coach  wales-2 -> off  displaced by breaking news, crash
  new:  crash  off -> wales-2  breaking news
  new:  coach  wales-2 -> off  displaced by breaking news, crash

The day, with a minimum stay of 30 min and a margin of 15%

                         old    new
  Moves                    4      4
    from slot to slot      0      0
  Needless moves           0      0
    stays cut short        0      0
    bounces                0      0
    shuffles               0      0
  Average age on show  7 min  7 min
  Time out of order    0 min  0 min

         differing pages  time apart
  Wales                0       0 min
