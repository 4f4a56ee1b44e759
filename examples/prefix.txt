# A job retires a dataset on every node. A part of it arrives before the job commits, so it restarts.
begin ingest at west
put ingest west/sea/1 ready
put ingest east/sea/2 ready
put ingest east/sky/1 ready
commit ingest

begin job at west
clear job */sea/

begin ingest at north
put ingest north/sea/3 ready
commit ingest

commit job
begin reader at east
scan reader */
commit reader
