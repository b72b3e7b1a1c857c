23:40  the pages differ in Northern Ireland
  desk: a is published (ni, politics): A
  desk: b is published (ni, sport): B
  desk: c is published (ni, crime): C
  desk: a is breaking news
  desk: b is breaking news
  desk: c is breaking news
  old:  b  off -> ni-1  breaking news
  old:  a  off -> ni-2  breaking news
  new:  a  off -> ni-1  breaking news
  new:  b  off -> ni-2  breaking news

     slot  old      score   held  new      score   held
     uk-1  (empty)                (empty)
     uk-2  (empty)                (empty)
     uk-3  (empty)                (empty)
     uk-4  (empty)                (empty)
     uk-5  (empty)                (empty)
     uk-6  (empty)                (empty)
  *  ni-1  b          750  0 min  a          450  0 min
  *  ni-2  a          450  0 min  b          750  0 min

23:50  the pages differ in Northern Ireland
  desk: d is published (ni, health): D
  desk: d is breaking news
  old:  d  off -> ni-1   breaking news
  old:  b  ni-1 -> ni-2  displaced by breaking news, d; breaking news
  old:  a  ni-2 -> off   displaced by breaking news, b
  new:  d  off -> ni-2   breaking news
  new:  b  ni-2 -> off   displaced by breaking news, d

     slot  old      score   held  new      score    held
     uk-1  (empty)                (empty)
     uk-2  (empty)                (empty)
     uk-3  (empty)                (empty)
     uk-4  (empty)                (empty)
     uk-5  (empty)                (empty)
     uk-6  (empty)                (empty)
  *  ni-1  d          300  0 min  a          434  10 min
  *  ni-2  b          717  0 min  d          300   0 min

The day, with a minimum stay of 30 min and a margin of 15%

                         old    new
  Moves                    5      4
    from slot to slot      1      0
  Needless moves           0      0
    stays cut short        0      0
    bounces                0      0
    shuffles               0      0
  Average age on show  7 min  7 min
  Time out of order    0 min  0 min

                    differing pages  time apart
  Northern Ireland                2      20 min
