# An entry is finished on a node with a fast clock. A job that starts afterward still sees it.
drift east +8
begin ingest at east
put ingest east/climate ready
commit ingest

tick 1
begin job at west
get job west/genome
get job east/climate
commit job
