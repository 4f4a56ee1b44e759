> drift east +8
  clocks: west 1000, east 1008, north 1000; skew 8, within the limit of 10
> begin ingest at east
  ingest begins at 1008.0
  window: west (1008.0, 1018.*], east none, north (1008.0, 1018.*]
> put ingest east/glacier ready
  east/glacier will be "ready" on commit
> commit ingest
  ingest advances from 1008.0 to 1008.1: no earlier reads
  ingest commits at 1008.1
> begin job at west
  job begins at 1000.0
  window: west none, east (1000.0, 1010.*], north (1000.0, 1010.*]
> drift west +8
  clocks: west 1008, east 1008, north 1000; skew 8, within the limit of 10
> drift north +8
  clocks: west 1008, east 1008, north 1008; skew 0, within the limit of 10
> limit 2
  clocks: west 1008, east 1008, north 1008; skew 0, within the limit of 2
  job's window: west none, east (1000.0, 1008.1], north (1000.0, 1002.*]
> get job east/glacier
  first visit to east, whose timestamps have reached 1008.1
  version 1008.1 of east/glacier is in doubt: it's inside (1000.0, 1008.1]
  job advances from 1000.0 to 1008.1: no earlier reads
  east/glacier = "ready" (version 1008.1)
  window: west none, east none, north none
> commit job
  job commits at 1008.1
