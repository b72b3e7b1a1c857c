The day, with a minimum stay of 30 min, a margin of 15%, overtaking at 0% and a maximum age of 1440 min

                         old    new
  Moves                    0      0
    from slot to slot      0      0
  Needless moves           0      0
    stays cut short        0      0
    bounces                0      0
    shuffles               0      0
  Average age on show      -      -
  Time out of order    0 min  0 min

                    differing pages  time apart
  England                         0       0 min
  Scotland                        0       0 min
  Wales                           0       0 min
  Northern Ireland                0       0 min
