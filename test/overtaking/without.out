The day, with a minimum stay of 30 min and a margin of 15%

                          old     new
  Moves                     5       4
    from slot to slot       1       0
  Needless moves            1       0
    stays cut short         0       0
    bounces                 0       0
    shuffles                1       0
  Average age on show  22 min  22 min
  Time out of order     0 min  30 min

                    differing pages  time apart
  England                         0       0 min
  Scotland                        0       0 min
  Wales                           1      30 min
  Northern Ireland                0       0 min
