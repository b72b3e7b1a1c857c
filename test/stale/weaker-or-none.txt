22:50 publish steel wales business 5 Furnace plan promises 400 jobs
22:50 publish senedd wales politics 4 Senedd recalled over floods
23:20 publish choir wales culture 1 Valleys choir tops the chart
