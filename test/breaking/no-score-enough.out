22:50  the pages agree
  desk: flood is published (wales, weather): Lane flooded
  desk: flood is breaking news
  old:  flood  off -> wales-1  breaking news
  new:  flood  off -> wales-1  breaking news

22:55  the pages differ in Wales
  desk: crash is published (wales, crime): Van hits a bollard
  desk: crash is breaking news
  old:  crash  off -> wales-1      breaking news
  old:  flood  wales-1 -> wales-2  displaced by breaking news, crash; breaking news
  new:  crash  off -> wales-2      breaking news

     slot     old      score   held  new      score   held
     uk-1     (empty)                (empty)
     uk-2     (empty)                (empty)
     uk-3     (empty)                (empty)
     uk-4     (empty)                (empty)
     uk-5     (empty)                (empty)
     uk-6     (empty)                (empty)
  *  wales-1  crash      150  0 min  flood      147  5 min
  *  wales-2  flood      147  0 min  crash      150  0 min

23:00  the pages agree
  desk: senedd is published (wales, politics): First minister resigns
  desk: senedd is pinned to wales-1
  old:  senedd  off -> wales-1      pinned by an editor
  old:  crash   wales-1 -> wales-2  displaced by the pin on senedd; breaking news
  old:  flood   wales-2 -> off      displaced by breaking news, crash
  new:  senedd  off -> wales-1      pinned by an editor
  new:  flood   wales-1 -> off      displaced by the pin on senedd

23:10  the pages differ in Wales
  desk: senedd is unpinned
  old:  crash   wales-2 -> wales-1  re-sorted while it's breaking, with a score of 142 [needless: stay cut short at 10 min]
  old:  flood   off -> wales-2      breaking news
  old:  senedd  wales-1 -> off      displaced by breaking news, flood
  new:  flood   off -> wales-1      breaking news
  new:  senedd  wales-1 -> off      displaced by breaking news, flood

     slot     old      score   held  new      score    held
     uk-1     (empty)                (empty)
     uk-2     (empty)                (empty)
     uk-3     (empty)                (empty)
     uk-4     (empty)                (empty)
     uk-5     (empty)                (empty)
     uk-6     (empty)                (empty)
  *  wales-1  crash      142  0 min  flood      139   0 min
  *  wales-2  flood      139  0 min  crash      142  15 min

23:50  the pages differ in Wales
  old:  senedd  off -> wales-2  re-sorted, with a score of 447
  old:  flood   wales-2 -> off  re-sorted, and its score of 78 isn't enough
  new:  senedd  off -> wales-1  outscores flood, 447 to 78
  new:  flood   wales-1 -> off  outscored by senedd, 447 to 78

     slot     old      score    held  new      score    held
     uk-1     (empty)                 (empty)
     uk-2     (empty)                 (empty)
     uk-3     (empty)                 (empty)
     uk-4     (empty)                 (empty)
     uk-5     (empty)                 (empty)
     uk-6     (empty)                 (empty)
  *  wales-1  crash      124  40 min  senedd     447   0 min
  *  wales-2  senedd     447   0 min  crash      124  55 min

The day, with a minimum stay of 30 min and a margin of 15%

                          old     new
  Moves                    11       8
    from slot to slot       3       0
  Needless moves            1       0
    stays cut short         1       0
    bounces                 0       0
    shuffles                0       0
  Average age on show  31 min  31 min
  Time out of order     0 min   0 min

         differing pages  time apart
  Wales                3      55 min
