22:00 publish steel wales business 2 Furnace plan promises jobs
22:15 publish rescue wales weather 5 Forty rescued from floods
