The day, with a minimum stay of 30 min, a margin of 15% and overtaking at 15%

                           old      new
  Moves                    470      229
    from slot to slot      190       83
  Needless moves           329       66
    stays cut short        187        0
    bounces                 84       13
    shuffles                58       53
  Average age on show  166 min  167 min
  Time out of order      0 min  163 min

                    differing pages  time apart
  England                        98    1023 min
  Scotland                      101    1023 min
  Wales                         102    1040 min
  Northern Ireland              101    1023 min
