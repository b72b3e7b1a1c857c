23:10  the pages agree
  desk: storm is published (uk, weather): Storm closes roads
  desk: bill is published (uk, politics): Housing bill delayed
  desk: poll is published (uk, politics): Poll shows a tie
  old:  storm  off -> uk-1  re-sorted, with a score of 300
  old:  bill   off -> uk-2  re-sorted, with a score of 200
  old:  poll   off -> uk-3  re-sorted, with a score of 200
  new:  storm  off -> uk-1  fills an empty slot, with a score of 300
  new:  bill   off -> uk-2  fills an empty slot, with a score of 200
  new:  poll   off -> uk-3  fills an empty slot, with a score of 200

23:50  the pages agree
  desk: resigns is published (uk, politics): Prime minister resigns
  desk: otter is published (uk, science): Otter seen in canal
  desk: storm is withdrawn
  old:  resigns  off -> uk-1  re-sorted, with a score of 500
  old:  otter    off -> uk-3  re-sorted, with a score of 100
  old:  storm    uk-1 -> off  withdrawn
  old:  poll     uk-3 -> off  its topic is over the limit
  new:  resigns  off -> uk-1  fills an empty slot, with a score of 500
  new:  otter    off -> uk-3  fills an empty slot, with a score of 100
  new:  storm    uk-1 -> off  withdrawn
  new:  poll     uk-3 -> off  outscored by resigns, 500 to 174

The day, with a minimum stay of 30 min and a margin of 15%

                          old     new
  Moves                     7       7
    from slot to slot       0       0
  Needless moves            0       0
    stays cut short         0       0
    bounces                 0       0
    shuffles                0       0
  Average age on show  19 min  19 min
  Time out of order     0 min   0 min

           differing pages  time apart
  England                0       0 min
