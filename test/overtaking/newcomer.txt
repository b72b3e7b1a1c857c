23:00 publish steel wales business 3 Furnace plan promises jobs
23:00 publish choir wales culture 2 Choir tops the chart
23:30 publish rescue wales weather 5 Forty rescued from floods
