23:20  the pages agree
  desk: vote is published (uk, politics): Housing bill passes
  desk: lists is published (uk, health): Waiting lists fall
  desk: hoard is published (uk, culture): Roman silver is dug up
  old:  vote   off -> uk-1  re-sorted, with a score of 500
  old:  lists  off -> uk-2  re-sorted, with a score of 300
  old:  hoard  off -> uk-3  re-sorted, with a score of 200
  new:  vote   off -> uk-1  fills an empty slot, with a score of 500
  new:  lists  off -> uk-2  fills an empty slot, with a score of 300
  new:  hoard  off -> uk-3  fills an empty slot, with a score of 200

23:50  the pages agree
  desk: ice is published (uk, weather): Ice closes the M62
  desk: ice is breaking news
  old:  ice    off -> uk-1   breaking news
  old:  vote   uk-1 -> uk-2  displaced by breaking news, ice; re-sorted, with a score of 429
  old:  lists  uk-2 -> uk-3  re-sorted, with a score of 270 [needless: a shuffle]
  old:  hoard  uk-3 -> uk-4  re-sorted, with a score of 184 [needless: a shuffle]
  new:  ice    off -> uk-1   breaking news
  new:  vote   uk-1 -> uk-2  displaced by breaking news, ice; fills an empty slot, with a score of 429; overtakes lists, 429 to 270
  new:  lists  uk-2 -> uk-3  overtaken by vote, 429 to 270; overtakes hoard, 270 to 184 [needless: a shuffle]
  new:  hoard  uk-3 -> uk-4  overtaken by lists, 270 to 184 [needless: a shuffle]

The day, with a minimum stay of 30 min, a margin of 15% and overtaking at 25%

                          old     new
  Moves                     7       7
    from slot to slot       3       3
  Needless moves            2       2
    stays cut short         0       0
    bounces                 0       0
    shuffles                2       2
  Average age on show  18 min  18 min
  Time out of order     0 min   0 min

            differing pages  time apart
  Scotland                0       0 min
