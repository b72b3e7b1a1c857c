The day, with a minimum stay of 30 min, a margin of 15% and overtaking at 15%

                           old      new
  Moves                    470      230
    from slot to slot      190       82
  Needless moves           329       65
    stays cut short        187        0
    bounces                 84       13
    shuffles                58       52
  Average age on show  166 min  167 min
  Time out of order      0 min  163 min

                    differing pages  time apart
  England                        94     981 min
  Scotland                       99    1001 min
  Wales                          98     998 min
  Northern Ireland               97     981 min
