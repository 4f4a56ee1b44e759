# A job meets a version in doubt, but can't advance to it, since an earlier read has changed.
drift east +8
begin ingest at east
put ingest east/ocean ready
commit ingest

begin job at west
get job west/survey

begin curator at west
put curator west/survey withdrawn
commit curator

get job east/ocean
commit job
