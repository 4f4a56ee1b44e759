# A lower limit narrows an open job's windows, but never hides an entry that was finished before it.
drift east +8
begin ingest at east
put ingest east/glacier ready
commit ingest

begin job at west
drift west +8
drift north +8
limit 2
get job east/glacier
commit job
