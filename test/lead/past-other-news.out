23:10  the pages agree
  desk: storm is published (uk, weather): Storm closes roads
  desk: storm is pinned to uk-1
  desk: fire is published (uk, crime): Warehouse fire
  desk: fire is breaking news
  old:  storm  off -> uk-1  pinned by an editor
  old:  fire   off -> uk-2  breaking news
  new:  storm  off -> uk-1  pinned by an editor
  new:  fire   off -> uk-2  breaking news

23:15  the pages differ in Northern Ireland
  desk: quake is published (uk, world): Quake hits coast
  desk: quake is breaking news
  old:  quake  off -> uk-2   breaking news
  old:  fire   uk-2 -> uk-3  displaced by breaking news, quake; breaking news
  new:  quake  off -> uk-3   breaking news

     slot  old      score   held  new      score   held
     uk-1  storm      194  5 min  storm      194  5 min
  *  uk-2  quake      750  0 min  fire       295  5 min
  *  uk-3  fire       295  0 min  quake      750  0 min
     uk-4  (empty)                (empty)
     uk-5  (empty)                (empty)
     uk-6  (empty)                (empty)
     ni-1  (empty)                (empty)
     ni-2  (empty)                (empty)

23:45  the pages agree
  desk: storm is unpinned
  old:  quake  uk-2 -> uk-1  re-sorted while it's breaking, with a score of 674
  old:  fire   uk-3 -> uk-2  re-sorted while it's breaking, with a score of 265 [needless: a shuffle]
  old:  storm  uk-1 -> uk-3  re-sorted, with a score of 162
  new:  quake  uk-3 -> uk-1  the best story free to lead; breaking news
  new:  storm  uk-1 -> uk-3  outscored by quake, 674 to 162; fills an empty slot, with a score of 162

The day, with a minimum stay of 30 min and a margin of 15%

                          old     new
  Moves                     7       5
    from slot to slot       4       2
  Needless moves            1       0
    stays cut short         0       0
    bounces                 0       0
    shuffles                1       0
  Average age on show  23 min  23 min
  Time out of order     0 min   0 min

                    differing pages  time apart
  Northern Ireland                1      30 min
