23:30  the pages agree
  desk: talks is published (ni, politics): Talks collapse
  desk: talks is breaking news
  old:  talks  off -> ni-1  breaking news
  new:  talks  off -> ni-1  breaking news

23:31  the pages differ in Northern Ireland
  desk: cup is published (ni, sport): Cup tie is off
  desk: cup is breaking news
  old:  cup    off -> ni-1   breaking news
  old:  talks  ni-1 -> ni-2  displaced by breaking news, cup; breaking news
  new:  cup    off -> ni-2   breaking news

     slot  old      score   held  new      score   held
     uk-1  (empty)                (empty)
     uk-2  (empty)                (empty)
     uk-3  (empty)                (empty)
     uk-4  (empty)                (empty)
     uk-5  (empty)                (empty)
     uk-6  (empty)                (empty)
  *  ni-1  cup        150  0 min  talks      747  1 min
  *  ni-2  talks      747  0 min  cup        150  0 min

23:35  the pages agree
  desk: fire is published (ni, crime): Fire at the docks
  desk: fire is breaking news
  old:  fire   off -> ni-1   breaking news
  old:  cup    ni-1 -> ni-2  displaced by breaking news, fire; breaking news
  old:  talks  ni-2 -> off   displaced by breaking news, cup
  new:  fire   off -> ni-1   breaking news
  new:  talks  ni-1 -> off   displaced by breaking news, fire

23:45  the pages differ in Northern Ireland
  desk: fire is withdrawn
  old:  cup    ni-2 -> ni-1  re-sorted while it's breaking, with a score of 141 [needless: stay cut short at 10 min]
  old:  talks  off -> ni-2   breaking news
  old:  fire   ni-1 -> off   withdrawn
  new:  talks  off -> ni-1   breaking news
  new:  fire   ni-1 -> off   withdrawn

     slot  old      score   held  new      score    held
     uk-1  (empty)                (empty)
     uk-2  (empty)                (empty)
     uk-3  (empty)                (empty)
     uk-4  (empty)                (empty)
     uk-5  (empty)                (empty)
     uk-6  (empty)                (empty)
  *  ni-1  cup        141  0 min  talks      723   0 min
  *  ni-2  talks      723  0 min  cup        141  14 min

The day, with a minimum stay of 30 min and a margin of 15%

                          old     new
  Moves                     9       6
    from slot to slot       3       0
  Needless moves            1       0
    stays cut short         1       0
    bounces                 0       0
    shuffles                0       0
  Average age on show  13 min  13 min
  Time out of order     0 min   0 min

                    differing pages  time apart
  Northern Ireland                2      19 min
