23:00 publish steel wales business 5 Steelworks to close
23:00 publish rugby wales sport 3 Captain out of the squad
23:50 publish darts wales sport 1 Darts final tonight
23:50 pin darts wales-1
