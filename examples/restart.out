> drift east +8
  clocks: west 1000, east 1008, north 1000; skew 8, within the limit of 10
> begin ingest at east
  ingest begins at 1008.0
  window: west (1008.0, 1018.*], east none, north (1008.0, 1018.*]
> put ingest east/ocean ready
  east/ocean will be "ready" on commit
> commit ingest
  ingest advances from 1008.0 to 1008.1: no earlier reads
  ingest commits at 1008.1
> begin job at west
  job begins at 1000.0
  window: west none, east (1000.0, 1010.*], north (1000.0, 1010.*]
> get job west/survey
  west/survey = nothing (no version)
  window: west none, east (1000.0, 1010.*], north (1000.0, 1010.*]
> begin curator at west
  curator begins at 1000.1
  window: west none, east (1000.1, 1010.*], north (1000.1, 1010.*]
> put curator west/survey withdrawn
  west/survey will be "withdrawn" on commit
> commit curator
  curator advances from 1000.1 to 1000.2: no earlier reads
  curator commits at 1000.2
> get job east/ocean
  first visit to east, whose timestamps have reached 1008.1
  version 1008.1 of east/ocean is in doubt: it's inside (1000.0, 1008.1]
  job can't advance to 1008.1: it read west/survey, which changed at 1000.2
  job restarts at 1008.1, and repeats 2 steps
  west/survey = "withdrawn" (version 1000.2)
  east/ocean = "ready" (version 1008.1)
  window: west none, east none, north (1008.1, 1010.*]
> commit job
  job commits at 1008.1
