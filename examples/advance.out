> drift east +8
  clocks: west 1000, east 1008, north 1000; skew 8, within the limit of 10
> begin ingest at east
  ingest begins at 1008.0
  window: west (1008.0, 1018.*], east none, north (1008.0, 1018.*]
> put ingest east/climate ready
  east/climate will be "ready" on commit
> commit ingest
  ingest advances from 1008.0 to 1008.1: no earlier reads
  ingest commits at 1008.1
> tick 1
  clocks: west 1001, east 1009, north 1001; skew 8, within the limit of 10
> begin job at west
  job begins at 1001.0
  window: west none, east (1001.0, 1011.*], north (1001.0, 1011.*]
> get job west/genome
  west/genome = nothing (no version)
  window: west none, east (1001.0, 1011.*], north (1001.0, 1011.*]
> get job east/climate
  first visit to east, whose timestamps have reached 1008.1
  version 1008.1 of east/climate is in doubt: it's inside (1001.0, 1008.1]
  job advances from 1001.0 to 1008.1: 1 earlier read unchanged
  east/climate = "ready" (version 1008.1)
  window: west none, east none, north (1008.1, 1011.*]
> commit job
  job commits at 1008.1
