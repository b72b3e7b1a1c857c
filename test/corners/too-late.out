23:30  the pages agree
  desk: trial is published (uk, crime): Verdict in fraud trial
  desk: cup is published (uk, sport): Cup tie goes to a replay
  desk: trial is pinned to uk-2
  old:  cup    off -> uk-1  re-sorted, with a score of 200
  old:  trial  off -> uk-2  pinned by an editor
  new:  cup    off -> uk-1  fills an empty slot, with a score of 200
  new:  trial  off -> uk-2  pinned by an editor

23:35  the pages agree
  desk: trial is withdrawn
  old:  trial  uk-2 -> off  withdrawn
  new:  trial  uk-2 -> off  withdrawn

23:40  the pages agree
  desk: trial is pinned to uk-1, but it has been withdrawn
  desk: trial is breaking news, but it has been withdrawn

The day, with a minimum stay of 30 min and a margin of 15%

                          old     new
  Moves                     3       3
    from slot to slot       0       0
  Needless moves            0       0
    stays cut short         0       0
    bounces                 0       0
    shuffles                0       0
  Average age on show  12 min  12 min
  Time out of order     0 min   0 min

           differing pages  time apart
  England                0       0 min
