# Ask Every Shard

A TCP relay that spreads one question over workers holding different key ranges, merges their sorted replies, and says exactly which ranges went unanswered. It saves nothing. It has no sign-in, so keep both of its ports on a network that you trust.

## Try it
Build the relay with `stet build`, and start it with two overlapping workers. The demo needs Python 3.10.

    tmp/main --clients 127.0.0.1:7000 --workers 127.0.0.1:7001 &
    sleep 1
    python3 demo/worker.py 127.0.0.1:7001 0 60 &
    python3 demo/worker.py 127.0.0.1:7001 40 100 &

Ask for the best 3 records of the keys 0 to 99, within 1000 ms. Then ask for keys that nobody holds all of.

    $ python3 demo/ask.py 127.0.0.1:7000 0 100 3 1000
    row 30 100 item-30
    row 60 99 item-60
    row 90 98 item-90
    complete 3
    $ python3 demo/ask.py 127.0.0.1:7000 50 120 2 1000
    row 60 99 item-60
    row 90 98 item-90
    missing 100 120
    partial 2

Walk through all the records of the keys 55 to 61, three to a page.

    $ python3 demo/pages.py 127.0.0.1:7000 55 62 3 1000
    row 60 99 item-60
    row 57 89 item-57
    row 59 62 item-59
    next 55:62:59:62_4b305a5c2d5c87ee
    complete 3
    row 56 52 item-56
    row 61 35 item-61
    row 58 25 item-58
    next 55:62:58:25_d7746bc2620dd93a
    complete 3
    row 55 15 item-55
    complete 1

## The protocol
Messages are lines of UTF-8, with one space between fields. Keys are whole numbers from 0, and a range `FROM TO` includes FROM but not TO, which is at most 2^63 - 1. Each key has at most one record. Scores are signed 64-bit whole numbers. **Records go from the highest score to the lowest, and by ascending key within a score.** QUESTION and PAYLOAD are the rest of their line, may not hold a CR, and are passed on unchanged.

After `error REASON`, the relay closes the connection.

### Clients
A client sends `query FROM TO LIMIT TIMEOUT_MS [QUESTION]`. Queries on one connection are answered in turn, each with:

| Line | Meaning |
|-|-|
| `row KEY SCORE [PAYLOAD]` | One of the best LIMIT records. They are sent as they are merged. |
| `missing FROM TO` | These keys went unanswered, so records of theirs may be lacking. The ranges ascend, and never touch. |
| `complete COUNT` or `partial COUNT` | The last line, with the number of rows. It's `complete` when nothing is missing. |

A reply that is cut off before its last line says nothing about what was covered.

### Pages
`page FROM TO LIMIT TIMEOUT_MS CURSOR [QUESTION]` asks for one page of an answer, and can be mixed with queries. CURSOR is `-` for the first page. The reply is like a query's, with the line `next CURSOR` just before `complete` or `partial`. Send that cursor for the next page. A page that is complete and has fewer than LIMIT rows has no such line, and is the last.

Each key has a place in the order of records, which at first is the start. A page has the best LIMIT records that come after their own key's place. Afterwards:
- If the page has LIMIT rows, the keys that it covered move on to its last row, unless they were already further on. Keys that were at or past that row aren't missing from it.
- If it has fewer, the keys that it covered are finished, and later pages neither ask for them nor list them.
- Missing keys stay where their slice had got to, and the next page tries them again. So their records come on a later page, and may outrank rows that you already have.

While the data stays the same, the pages have every record exactly once. **If a record's score changes between pages, you may see it twice or never.** A worker that sends its records out of order can also make you miss some (see NOTES.md).

A cursor is one word of printable ASCII, of at most 32,768 characters. It never expires, can be used twice, and works on any connection or after a restart. LIMIT and TIMEOUT_MS may differ from page to page. One that was made for another FROM, TO or QUESTION, or is cut short or mistyped, gets `error bad cursor`. That catches slips, and doesn't stop a forger.

A stretch is a longest run of neighboring unfinished keys with the same place. **If more than 256 stretches would be left, the page has the line `stuck` in place of `next CURSOR`.** Throw its rows away and send the same line later, or page through narrower ranges.

### Workers
A worker begins with `hold FROM TO [FROM TO]...`, and gets `ok`. To gain keys, it dials in again. It may have many scans open at once.

| The relay sends | The worker |
|-|-|
| `scan ID FROM TO COUNT AFTER [QUESTION]` | sends the range's first COUNT records in order, each as `row ID KEY SCORE [PAYLOAD]`. AFTER is `-`, or if the range has been started by another scan or an earlier page, the `KEY:SCORE` that the records have to come after. |
| `more ID COUNT` | sends the next COUNT. It ignores this if it has ended the scan. |
| `cancel ID` | forgets the scan. Rows that are already on their way do no harm. |
| `ping` | sends `pong`. Pings come every 10 s, and a worker that sends nothing for 30 s is dropped. |

A worker sends `end ID` when a scan has no more records, or `fail ID` to have others asked. demo/worker.py is a whole one. A worker stays connected however far behind it is with its reading, so long as it isn't silent. Its scans wait in line, and may run out of time. Its pings wait too, so it may send `pong` unasked.

A worker has nine tenths of the query's remaining time for each batch. At half it's late, and if others hold all of its keys, they are asked too, as its backups. The side that first answers for all of the keys goes on, and the other is canceled. NOTES.md has the details.

### Giving up keys
At any time after `ok`, a worker may send `release FROM TO`. It keeps its connection and its other keys, even if none are left, and its open scans go on. Keys in the range that it doesn't hold are ignored, so a release can be repeated. Its releases are answered in the order that it sent them, each with one of:

| Line | Meaning |
|-|-|
| `released FROM TO` | It no longer holds these keys, and deletes their records. |
| `refused FROM TO` | That would go over a limit on ranges, so nothing has changed. |

**`released` waits until the worker's open scans that include any of those keys have ended or been canceled.** Until then it has to keep the records, and go on answering scans and pings. That can take as long as those queries run, and longer if a client is slow to read.

It gets no new scan for the keys once the relay has read the release. So to move keys without a gap, have their new worker dial in first.

### Limits
LIMIT is 1 to 1,000,000, and TIMEOUT_MS is 1 to 600,000. A question has up to 1024 bytes, and a payload up to 4096. A worker announces and holds up to 256 ranges, and all workers together hold up to 16,384. What's held is counted as it is now, with a worker's ranges that touch or overlap as one. The process's limit on open files bounds the connections: with 20,000 files, 7,468 workers could join.

`STET_MEMORY`, as in `STET_MEMORY=64M`, limits the relay's memory. Once 60% is in use, queries give way: new ones get `error full`, and running ones end early. A slice takes about 800 bytes, so 64 MB has room for some 180 queries of 256 slices. Two loads can't be borne that way:
- **A query that is large for the limit may have its connection reset,** without `error full` or a last line. In 64 MB that happens to several at once that have 16,000 slices, a million rows, or thousands of 4 KB payloads each. The workers stay.
- **Clients' connections can take the memory that workers need.** Each takes 10 KB, and up to 64 KB more if its client sends ahead of its replies or stops partway through a line. Past about 85% of the limit, a sound worker may be disconnected. In 64 MB that took 1,400 connections that each sent 32 KB or more, beside queries that had filled 60%. So allow 1 MB for every three clients that may be connected at once.

In one run on loopback, a million short records from eight workers took 1.7 s. A query with 16,384 slices needs a round trip for each record, and merged about 15,000 a second. Starting one takes some 25 ms, in which nobody else is served. A page that had 8,192 such slices further on, all of them hung, merged 1,000 to 1,500 records a second from the rest. A worker with 256 ranges and 20,000 open scans got 20,000 releases answered a second, or 9,000 if it waited for each.

## What's proved, and what's tested
Most of the proofs are about what a query or a page decides: given the workers' answers, the time left and the ranges on offer, which records go out and what is asked of whom. They hold for every input, but don't rule out a panic or a step that never ends.

A *slice* is a part of the range that one worker is asked for, or that nobody holds. A *race* is a late worker and its backups being asked for the same keys. A worker is *lost* if it drops, sends `fail` or runs out of time. A reply is *full* if it has LIMIT rows. A page's range is its unfinished keys.

Proved:
- **Order and repeats.** A reply's records are in order, have no key twice, and are within the range and the limit, however many workers are asked at once. Each was sent by a worker that had been asked for its key.
- **Coverage.** Each key is in exactly one slice that the reply relies on. It's listed as missing unless that slice's worker said `end`, or the slice got as far as the last row of a full reply. No other key is listed. After a record that is out of range or out of order, none of that slice's rows count toward this.
- **Nothing is left out.** If a key isn't listed as missing, its record is absent for one of just three reasons: the reply is full of better ones, the page starts past it, or a worker went past it without sending it. A retry can do that if two workers disagree about a score (see NOTES.md).
- **Answers count.** Outside a race, a worker's records and its `end` are all taken while it has the slice, unless the query disconnects it. A query does that only for a record that is out of range or out of order. A backup's answers are held in order while it stays in its race.
- **The plan.** A range or a stretch is cut with no gap or overlap, into the fewest slices that the ranges on offer allow. Each goes to a worker that holds all of it, or to nobody only if no worker holds any of it. This leaves out the slice's earlier workers, and those marked as lost for its keys in a race.
- **Retries.** Outside a race, a slice changes hands only once its worker is lost. It's then planned in the same way, and each new scan starts where the slice stopped. While time remains, keys are given up only if there's nobody left to ask, or the query disconnected their worker.
- **Time.** An unfinished reply is always waiting for a worker that has been asked. Once the time is up, the reply is finished and nobody more is asked. A shutdown or a shortage of memory can end that time early.
- **Batches.** A scan is never asked for more records than the reply has room for, and is asked again only when it has given them all.
- **Slow workers.** Outside a race, a scan is never canceled before nine tenths of its time, unless the reply has ended or a shutdown has shortened that time. Backups are asked only for a scan that has had half of its time, or is marked as lost. They start where it has got to, and are chosen as for a retry.
- **Pages.** A page has only records that come after their keys' places, and leaves each key where the rules above say, in the fewest stretches. No record that it sent comes after its key's new place, and no key goes back. It moves a key past a record only if it sent a row for that key, or a worker went past the record without sending it. It finishes all of the keys only if it's complete and not full.
- **Cursors.** Whatever word is sent as a cursor, it's only accepted as stretches that lie within FROM and TO and don't overlap.
- **Releases.** In the relay's list of each worker's ranges, a release takes just its own keys from just its own worker, and a refusal takes none. It's refused exactly when the ranges left would be over a limit, going by the relay's running total. `released` doesn't fall due while the relay's search of that worker's open scans finds one that includes any of the keys.

Checked on every record at run time: that it's within its slice, in order, and was asked for. Checked whenever backups take over: that they have just the slice's keys, and started where it stopped. Nothing can check that a worker sends all the records that it has.

Only tested:
- Races: that backups are asked when they're due, who wins, when the others are canceled, which are marked as lost, and who may be asked again. Also that the winner's rows and `end` all count: the proofs would allow a worker that says `end` in a race to be treated as lost.
- That a silent worker is canceled when its time is up, that the relay wakes up in time, and that each step of a query ends.
- Finding the ranges on offer, breaking ties between workers, and carrying answers and commands between a query and its workers, which includes telling it that one has dropped.
- That a cursor gives back the stretches that it was written from, that slips are caught, that no cursor causes a panic, and when a page is stuck. So getting every record exactly once over all the pages is only tested.
- That after a release, queries and the running total are as if the worker had dialed in with what's left. Queries use an index of the ranges, and not the list that's proved. Also that search of the worker's open scans, that no new one starts for released keys, and that every release is answered, in order and only when it's due.
- That a worker is forgotten as soon as it hangs up or has been silent for 30 s, however short memory is, and that clients' requests don't disconnect it.
- How large the batches are, which includes that slices with nothing left to give take no share.
- That a stretch which is further on doesn't hold up a page.
- That a query's work doesn't grow with the square of its slices or of the workers. It does if thousands of copies of the same keys fail in turn.
- Reading and writing the lines, which includes writing `complete` only when no key is missing.
- The limits on memory and idle time, and shutting down.

src/model.tests checks each command and the whole reply while workers stall, fail, drop, dial in and disagree at random, and follows pages to the last in the same way. src/timing.tests runs races to the millisecond, and checks that workers who answer in time give the reply that prompt ones would. src/hub.tests compares the hub with a plain list of scans, and src/directory.tests the directory with a plain list of ranges. src/scenes runs the relay on a simulated network, with a simulated shortage of memory, and with a worker that releases and deletes keys while clients page. src/workers.tests and src/clients.tests check that a worker's task and the cleanups fit in 256 KB, with thousands of scans open.

The scripts run the built relay on real sockets. test/run.stet has each of the largest sizes, 300 clients, and clients that don't read in 64 MB. test/memory.stet has bursts of queries and a worker that hangs up on them in 64 MB, test/silence.stet has silent workers, and test/batches.stet has a large reply beside many spent slices. slow/patience.stet takes over four minutes, so `stet test --scripts` leaves it out. It has a worker that is minutes behind with its reading, and one that answers only pings.

## The code
src/cover.stet chooses workers, src/merge.stet merges their streams, and src/query.stet decides what to ask and when. Its part src/race.stet handles late workers and their backups, and src/history.stet remembers how they did. A page is a query that starts from the stretches of src/stretch.stet, which src/cursor.stet writes and reads. None of them does any I/O. The claims on `Query.step` are written in the terms of src/query_claims.stet. src/clients.stet and src/workers.stet handle connections, and talk to each other through src/hub.stet, which looks up who holds a slice in src/directory.stet. src/hub/releases.stet keeps a worker's releases until the hub lets them be answered. src/memory.stet decides when memory is short, and src/wire.stet has the lines.
