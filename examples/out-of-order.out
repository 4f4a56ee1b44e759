> drift west +8
  clocks: west 1008, east 1000, north 1000; skew 8, within the limit of 10
> begin job at west
  job begins at 1008.0
  window: west none, east (1008.0, 1018.*], north (1008.0, 1018.*]
> begin first at west
  first begins at 1008.1
  window: west none, east (1008.1, 1018.*], north (1008.1, 1018.*]
> put first west/sea/data ready
  west/sea/data will be "ready" on commit
> commit first
  first advances from 1008.1 to 1008.2: no earlier reads
  first commits at 1008.2
> begin second at east
  second begins at 1000.0
  window: west (1000.0, 1010.*], east none, north (1000.0, 1010.*]
> put second east/sea/done yes
  east/sea/done will be "yes" on commit
> commit second
  second advances from 1000.0 to 1000.1: no earlier reads
  second commits at 1000.1
> scan job */sea/
  first visit to east, whose timestamps have reached 1000.1
  first visit to north, whose timestamps have reached 0.0
  version 1008.2 of west/sea/data is ignored: it was written after the first visit to west
  east/sea/done = "yes" (version 1000.1)
  1 entry under */sea/
  window: west none, east none, north none
> commit job
  job commits at 1008.0
