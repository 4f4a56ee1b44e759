> begin ingest at west
  ingest begins at 1000.0
  window: west none, east (1000.0, 1010.*], north (1000.0, 1010.*]
> put ingest west/sea/1 ready
  west/sea/1 will be "ready" on commit
> put ingest east/sea/2 ready
  east/sea/2 will be "ready" on commit
> put ingest east/sky/1 ready
  east/sky/1 will be "ready" on commit
> commit ingest
  ingest advances from 1000.0 to 1000.1: no earlier reads
  ingest commits at 1000.1
> begin job at west
  job begins at 1000.2
  window: west none, east (1000.2, 1010.*], north (1000.2, 1010.*]
> clear job */sea/
  first visit to east, whose timestamps have reached 1000.1
  first visit to north, whose timestamps have reached 0.0
  west/sea/1 = "ready" (version 1000.1)
  east/sea/2 = "ready" (version 1000.1)
  2 entries under */sea/
  west/sea/1 will be nothing on commit
  east/sea/2 will be nothing on commit
  window: west none, east none, north none
> begin ingest at north
  ingest begins at 1000.3
  window: west (1000.3, 1010.*], east (1000.3, 1010.*], north none
> put ingest north/sea/3 ready
  north/sea/3 will be "ready" on commit
> commit ingest
  ingest advances from 1000.3 to 1000.4: no earlier reads
  ingest commits at 1000.4
> commit job
  job can't advance to 1000.5: it scanned */sea/, where north/sea/3 changed at 1000.4
  job restarts at 1000.5, and repeats 1 step
  west/sea/1 = "ready" (version 1000.1)
  east/sea/2 = "ready" (version 1000.1)
  north/sea/3 = "ready" (version 1000.4)
  3 entries under */sea/
  west/sea/1 will be nothing on commit
  east/sea/2 will be nothing on commit
  north/sea/3 will be nothing on commit
  job advances from 1000.5 to 1000.6: 1 earlier read unchanged
  job commits at 1000.6
> begin reader at east
  reader begins at 1000.7
  window: west (1000.7, 1010.*], east none, north (1000.7, 1010.*]
> scan reader */
  first visit to west, whose timestamps have reached 1000.6
  first visit to north, whose timestamps have reached 1000.6
  east/sky/1 = "ready" (version 1000.1)
  1 entry under */
  window: west none, east none, north none
> commit reader
  reader commits at 1000.7
