# A job sees one commit and misses an earlier one, since both finished after it began.
drift west +8
begin job at west

begin first at west
put first west/sea/data ready
commit first

begin second at east
put second east/sea/done yes
commit second

scan job */sea/
commit job
