23:00 publish steel wales business 2 Furnace plan promises jobs
23:00 publish senedd wales politics 2 Senedd is recalled
23:30 readers senedd 3000
