# Notes

## Rules that must always hold
A reply here is to a query or to a page. A page's range is the keys that aren't finished.

1. A reply never has a record twice, however the workers overlap, however many are asked at once, and whatever is retried.
2. Its records come in order, even when it's partial.
3. Its missing ranges are exact: every key that went unanswered is listed, and no other. It's called complete only when every key in its range was covered.
4. A key is asked only of workers that hold it, and of another only while those that have been asked are late. The range, or each stretch of a page, is cut into as few slices as possible.
5. If a worker drops, the others that hold its keys are asked while time remains. When the time is up, the client gets what there is.
6. A worker that answers within nine tenths of its time is never given up for slowness, unless others have first answered for all of its keys.
7. No scan is asked for more records than the reply still has room for, though a worker with several scans may be asked for more in all. Slices that have nothing left to give, and keys that nobody holds, never make the other slices' batches smaller.
8. While the data stays the same, following `next` to the last page gives every record exactly once, whatever drops, lags or restarts on the way. As long as every page has been complete, the pages together are the rows of one large query, in the same order.
9. No cursor crashes the relay, or has it ask for keys outside FROM and TO.
10. A release takes just its own keys from just its own worker. A reply that begins after `released` has the rows and missing ranges that it would have had if the worker had dialed in with what's left.
11. A worker is never told to delete a record that one of its open scans may have yet to send.
12. A worker that has dropped is never chosen again, and its ranges no longer count toward the limit, however short memory is.
13. Nothing that clients ask disconnects a worker that keeps to the protocol, within the load that README.md says the relay can bear.

## Other rules that a user would notice
A worker is *lost* for a slice if it drops, sends `fail` or runs out of time.

- **Copies.** Overlapping workers are taken to hold the same data. If they give several records for one key, only the first to come up in the merge is sent. A retry resumes where the lost worker stopped, so a record that the new worker ranks before that point is never seen, and the reply can still be called complete.
- **Choosing workers.** The fewest slices needn't be the fewest workers. A worker that its backups have beaten in this query loses any tie. Next a tie goes to a worker that is already chosen, and then to the one with the fewest open scans.
- **Batches.** A slice is first asked for an even share of the reply's room, among the open scans. It's asked again, for up to twice as many, only when the merge can't go on without it. A batch has at most 1024 records, and fewer while the query has more than 8 scans open. A scan is open until its worker says `end` or is lost, even if it has no more records. A late worker leaves its share to its backups.
- **Retries.** A lost slice is retried, or listed as missing, only when the merge needs more than it gave. The records that it gave stay in the reply either way. A retry uses the workers that are connected at that moment, apart from those that were lost for these keys in this query. One that was canceled only because another answered first may be asked again.
- **Lateness and backups.** A worker is only late, or out of time, while the merge is waiting for it. Its backups are chosen as for a retry, and start where the slice has got to. They are sought once for each request, so a late worker that sends one row and stalls keeps its slice until its time is up. A row or an `end` counts as an answer, and the losing side's rows are dropped. A backup that is late or lost gets backups of its own. If one side is lost the other carries on, and keys aren't given up while a scan for them is open. The rows of a backup that is lost no longer count against the late worker, but are still used if that worker is lost too.
- **A page's stretches** are all asked at once. One whose place is further on doesn't hold up the rows that come before that place, but it's backed up and retried as if the merge were waiting for it.
- **Broken workers.** After a bad line or a row that wasn't asked for, the worker's slices are retried. So a record whose payload isn't allowed disconnects each worker that sends it. After a record that is out of range or out of order, that slice is listed as missing even if others hold it, unless it's a backup that hasn't won yet, which just counts as lost.
- **A page after such a record** leaves the slice's keys at its last good row, but not past the last row of a full page. They aren't missing if their place was at or past that row when the page began. So nothing comes twice, but a record that the worker jumped over never comes.
- **While memory is short,** a bad line or cursor is still reported as one, and not as `error full`.
- **A canceled scan** that was still waiting to be sent is never mentioned to its worker.
- **Unanswered releases** use their connection's memory. A worker that lets more than about 4 million pile up is disconnected, or fewer if memory is short.
- **At a shutdown,** a request that is under way has its time as if it had just been made, unless its own is up sooner. The queries that were sent on one connection share the last second.
