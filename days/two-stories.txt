23:20 publish choir wales culture 2 Choir wins a prize
23:30 publish steel wales business 4 Steelworks to close
