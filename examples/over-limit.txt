# With a limit of 10, a clock that's 25 ahead puts a finished entry beyond the job's window.
drift east +25
begin ingest at east
put ingest east/glacier ready
commit ingest

begin job at west
get job east/glacier
commit job
