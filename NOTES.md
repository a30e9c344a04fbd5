# Notes

## Open questions
None.

## Rules that must always hold
Rules 1 to 8 hold for each page as they do for a query. There, "my range" is the keys that aren't finished.

1. I never get a record twice, however the workers overlap, however many are asked at once, and whatever is retried.
2. My records come in order, even when the reply is partial.
3. A reply is called complete only when every key in my range was covered.
4. The missing ranges are exact: every key that went unanswered is listed, and no other.
5. A key is asked only of workers that hold it, and of another only while those that have been asked are late. So while workers answer within half of their time, it's asked of one at a time. The range, or each stretch of a page, is cut into as few slices as possible.
6. If a worker drops, the others that hold its keys are asked while time remains. When my time is up, I get what there is.
7. No scan is ever asked for more records than my reply still has room for. The merge needs a first record from every slice, so a worker with several scans may be asked for more in all.
8. A worker that answers within nine tenths of its time is never given up for slowness, unless others have first answered for all of its keys.
9. While the data stays the same, following `next` to the last page gives me every record exactly once, whatever drops, lags or restarts on the way.
10. As long as every page has been complete, the pages together are the rows of one large query, in the same order.
11. No cursor crashes the relay, or has it ask for keys outside FROM and TO.
12. A query or page that begins after `released` has the rows and missing ranges that it would have had if the worker had dialed in with just the keys that are left.
13. A release never takes any other key from its worker, or any key from another worker.
14. Slices that have nothing left to give, and keys that nobody holds, never make the other slices' batches smaller.
15. A worker that has hung up, or has been silent for 30 s, is never chosen again, and its ranges no longer count toward the limit, however short memory is.
16. Nothing that clients ask disconnects a worker that keeps to the protocol and isn't silent. When there isn't room, it's the queries that give way. README.md gives the load beyond which this can't be kept.
17. `released` waits for the worker's open scans of those keys, for as long as their queries run. Otherwise a scan could pass over deleted records, and its reply be called complete without them.

## Other rules that a user would notice
- Two records are the same if they have the same key. If workers give several for one key, only the first to come up in the merge is sent.
- Overlapping workers are taken to hold the same data. A retry resumes where the lost worker stopped, so a record that the new worker ranks before that point is never seen, and the reply can still be called complete.
- The covering set has the fewest slices, which needn't be the fewest workers.
- In choosing the covering set, a worker that was late and was beaten in this query loses any tie. Next a tie goes to a worker that is already chosen, and then to the one with the fewest open scans.
- A slice is first asked for an even share of the room that's left in the reply, among the open scans. It's asked again, for up to twice as many, only when the merge can't go on without it. A batch has at most 1024 records, and fewer while the query has more than 8 scans open. A late worker leaves its share to its backups. A scan is open until its worker says `end` or is lost, even if it has no more records.
- A lost slice is retried, or listed as missing, only when the merge needs more than it gave. The records that it gave stay in the reply, even if its keys are listed.
- A retry uses the workers that are connected at that moment, and doesn't wait for one to dial in.
- A retry leaves out the workers that dropped, failed or ran out of time for these keys in this query. One that was canceled only because another answered first may be asked again.
- Each request for a batch has nine tenths of the time that was left when it was made. If the merge is still waiting for it then, its scan is canceled and counts as lost.
- At half of the time that was left, a worker that the merge is waiting for is late. If others hold all of its slice, they are asked too, as its backups: they are chosen as for a retry, and start where the slice has got to. This is tried once for each request, so a late worker that sends one row and stalls keeps its slice until its nine tenths are over.
- A late worker that sends a row or `end` before its backups have answered for all of its keys keeps the slice. They are canceled, and their rows are dropped. If their answers come first, they have the slice, and it's canceled.
- A backup that is late or lost gets backups of its own in the same way. If one side is lost the other carries on, and keys aren't given up while a scan for them is open.
- The rows of a backup that is lost while it waits for the others no longer count against the late worker. They are still used if that worker is lost too.
- All of a page's stretches are asked at once. One whose place is further on doesn't hold up the rows that come before that place, but it's backed up and retried as if the merge were waiting for it.
- After a misplaced record, a page's missing keys stay at the last good row of their slice, but don't go past the last row of a full page. They aren't missing if their place was at or past that row when the page began. So nothing comes twice, but a record that the worker jumped over never comes.
- A `page` line with an empty CURSOR is a bad line. A bad cursor is reported even while memory is short.
- A query's time runs from when the relay reads it, and goes on while the client is slow to read.
- A worker that sends a record out of order or out of range is disconnected, and its slice is listed as missing even if others hold it. If it's a backup that doesn't have the slice yet, it just counts as lost.
- A worker that sends a bad line, or more rows than were asked for, is disconnected, and its slices are retried. So a record whose payload isn't allowed disconnects each worker that sends it.
- Scans wait in line for a worker that is behind with its reading, and that counts against its time. It never hears of one that is canceled meanwhile.
- A release is accepted or refused as soon as it's read, even if its answer has to wait. From then on its keys don't count toward the limits, and the worker gets no new scan for them, not even as a retry or a backup. So they can be listed as missing before `released` is sent.
- A refusal waits for no scan, but like any answer it waits for those to the worker's earlier releases. A release that is still waiting when the connection ends gets no answer.
- Unanswered releases use their connection's memory. A worker that lets more than about 4 million pile up is disconnected, or fewer if memory is short.
- A worker's 30 s of silence run from its last byte, even if that's part of a line. It then counts as having dropped, and not as slow.
- A client that is silent for 60 s between queries is disconnected.
- There's no sign-in and no quota, so one client can use up the memory and get the others `error full`.
- While over 60% of the memory limit is in use, new queries and pages get `error full`, and a query ends with what it has as soon as another record comes for it, or it needs another scan, even for a retry or a backup. Its workers stay connected, and can release keys. New workers get `error full` from 70%. A query that needs more memory than is left below 75% may be cut off.
- At a shutdown, a running query has about one more second, and ends as at an ordinary timeout. A request that is under way is late after half of that second and is canceled after nine tenths, unless its own time is up sooner. Queries that were sent behind it on its connection share that second.
