The day, with a minimum stay of 30 min, a margin of 15% and a maximum age of 480 min

                           old      new
  Moves                    470      167
    from slot to slot      190       27
  Needless moves           329        6
    stays cut short        187        0
    bounces                 84        6
    shuffles                58        0
  Average age on show  166 min  164 min
  Time out of order      0 min  976 min

                    differing pages  time apart
  England                       100    1060 min
  Scotland                      104    1060 min
  Wales                         102    1060 min
  Northern Ireland              102    1060 min
