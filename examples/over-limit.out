> drift east +25
  clocks: west 1000, east 1025, north 1000; skew 25, OVER the limit of 10
> begin ingest at east
  ingest begins at 1025.0
  warning: skew is over the limit, so ingest may miss earlier commits
  window: west (1025.0, 1035.*], east none, north (1025.0, 1035.*]
> put ingest east/glacier ready
  east/glacier will be "ready" on commit
> commit ingest
  ingest advances from 1025.0 to 1025.1: no earlier reads
  ingest commits at 1025.1
> begin job at west
  job begins at 1000.0
  warning: skew is over the limit, so job may miss earlier commits
  window: west none, east (1000.0, 1010.*], north (1000.0, 1010.*]
> get job east/glacier
  first visit to east, whose timestamps have reached 1025.1
  version 1025.1 of east/glacier is ignored: it's past the skew limit, 1010.*
  east/glacier = nothing (no version)
  window: west none, east (1000.0, 1010.*], north (1000.0, 1010.*]
> commit job
  job commits at 1000.0
