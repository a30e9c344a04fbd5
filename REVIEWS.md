# Reviews

## 2027-01-07, of 7a5fc00
Three more bugs, all seen with the built relay on real sockets. Each needs a worker with many ranges and several queries at once. None made a reply repeat a record, or be called complete when it wasn't. The code hasn't changed since the review below, so its two bugs are still open. This review didn't check what's called proved.

In each input, every key has a record, whose score is 1000 minus the key.

### Bug 3: a worker that hangs up with many open scans is never forgotten
**Input.** The relay runs with `STET_MEMORY=64M`. A holds the 256 even keys below 512, each as a range, and answers only pings. 150 clients each send `query 0 512 3 30000`. B dials in with the same ranges, and then A closes its socket. After the replies, the clients and B leave. C dials in with 0 to 1 and takes 600 ms for each batch, and D dials in with 1000 to 1100 and takes 200 ms. A client sends `query 0 1 3 1000` and `query 510 1100 3 1000`.

**Right answer.** A has dropped, so by rule 6 B is asked at once, and by rule 5 A is never chosen again. The first of the last two queries gives key 0 and `complete 1`. The second gives 1000, 1001 and 1002, `missing 510 1000` and `partial 3`. That's just what happens with 100 clients, whose replies come 0.2 s after A hangs up.

**What it did.** The 150 replies took 13 s, and the log had `task stopped: Memory` but never `worker 1 left`. The last two queries gave `missing 0 1` and `partial 0`, and key 1000, `missing 510 1100` and `partial 1`. They still did after 300 s, when I stopped, with the relay idle and using 7 MB. A's ranges still counted toward the limit too: a worker that would have brought the total to 16,130 got `error full`.

With no `STET_MEMORY`, on a machine with 24 GB, the same happened with 2,000 clients, though not with 1,500. With 256M, 600 clients were enough.

### Bug 4: a worker that is steadily answering is disconnected for being behind with its reading
**Input.** A holds the 256 even keys below 512, and B the 256 odd ones, each as a range. B is prompt. A reads a line, answers it and reads the next, as demo/worker.py does, and takes 500 ms for each scan. Two clients each send `query 0 512 3 600000` with a question of 1024 bytes.

**Right answer.** Both get 0, 1 and 2, and `complete 3`, after 128 s and 256 s. A has 540 s, and rule 8 says that a worker that answers in that time is never given up for slowness. NOTES.md says that scans wait in line for a worker that is behind with its reading. A is never silent for more than half a second.

**What it did.** It disconnected A after 31 s, with no `error` line, and logged `couldn't write to worker 1`. The first reply listed A's keys from 124 on as missing, and the second listed all of them. With one such client, or with 20 whose questions had 10 bytes, the first reply was `complete 3` after 128 s. A worker that took 200 ms for each scan was still there after 200 s, with 40 clients.

### Bug 5: a burst of small queries can disconnect a sound worker when memory is short
**Input.** The relay runs with `STET_MEMORY=64M`. Eight prompt workers take turns to hold the keys below 20,480, ten at a time, so each has 256 ranges. Payloads are one byte. 40 clients each send `query 0 20480 10 60000` at once. A few seconds after the replies, one more sends that query with TIMEOUT_MS 2000.

**Right answer.** Some of the 40 may be partial or get `error full`, but the last query is `complete 10`. NOTES.md says that while memory is short, a query ends with what it has, and its workers stay connected.

**What it did.** In 3 runs of 10, it reset a worker's connection with no `error` line, and logged `task stopped: Memory`. The last query then listed that worker's 256 ranges as missing. With 128M, 63 such workers and 20 clients, it also happened in 3 runs of 10, and one of those lost three workers.

### For the owner to decide
The list in the review below still stands. I have one thing to add, which hurts nobody.
- NOTES.md says that a worker is disconnected once about 1.5 million releases pile up. It stayed with 4 million, and was disconnected before 4.5 million.

### Also tried, with nothing found
- The other timers, on real sockets: pings, a client that is silent for 60 s, half a line from either side, a worker that never sends `hold`, one that sends `pong` every 28 s, and a second query 50 s after one that took 90 s.
- SIGTERM and SIGINT at random moments with sound workers and a page sent behind a query, and SIGTERM during 300 large replies or 20 with 16,384 slices. Every reply had its last line.
- Pausing the relay past a query's deadline, TIMEOUT_MS of 1 to 10, and a small query beside a client that sent 1,000 queries of 16,128 slices.
- Leaks: 500,000 queries, and 15,000 workers and clients that left during a scan, in 64 MB. Also 200 idle clients that had each read 12 MB.
- In 64 MB, workers with one range that leave while slow clients fill the memory, and releases after clients have timed out or reset on hung workers.
- A bad line from a worker that has stopped reading, and more clients than the limit on files allows while a worker dials in.
- Questions that look like HTTP, a cursor of 15 KB that arrives a byte at a time, a million keys that are 2^40 apart, a port that's in use, and the demo in README.md.

## 2027-01-06, of d7d1dda
Two bugs, both seen with the built relay on real sockets. While workers kept to the protocol and agreed on the data, no reply repeated a record, was out of order, or lacked a record without listing its key.

### Bug 1: a silent worker is dropped after 180 s, and not 30 s
**Input.** A sends `hold 0 100`, gets `ok`, and then sends nothing, not even `pong`, with its socket open. demo/worker.py does that after `kill -STOP`. Then B dials in with 0 to 50, and takes 200 ms for each batch. After 40 s, a client sends `query 0 100 3 1000`.

**Right answer.** B's best three rows, `missing 50 100` and `partial 3`. README.md says that a worker that is silent for 30 s is dropped, so A should be gone.

**What it did.** `missing 0 100` and `partial 0`, at 40 s and again at 170 s. It gave the right answer at 185 s. The log had `worker 1 left` at 180 s, with or without queries. When B was a prompt copy of all of A's keys, each `query 0 100 3 10000` still chose A until then, and took 5 s in place of 2 ms. The test of the 30 s is on the simulated network, and doesn't show this.

### Bug 2: slices that have already ended make the rest of a reply 20 times slower
**Input.** Every key has a record, whose score is 1000 minus the key. A holds the 256 even keys below 512, and B the 256 odd ones, each as a range. C holds 512 to 2,000,000, and waits 1 ms before each batch, as it would across a network. A client sends `query 0 2000000 1000000 60000`.

**Right answer.** `complete 1000000` in seconds. A's and B's scans all end with their first row, which leaves only C's, and `query 512 2000000 1000000 60000` is complete in 5 s, with 977 requests to C. NOTES.md allows smaller batches for many slices, but here just one has anything left to send.

**What it did.** `missing 512 2000000` and `partial 571397` after 60 s, though every worker was sound. With TIMEOUT_MS 600000 it took 103 s, and asked C 66,633 times, for about 15 records each. With 17 such small workers and unheld keys between their ranges, C was asked for one record at a time, which took 103 s without the 1 ms wait.

### For the owner to decide
README.md or NOTES.md allows each of these, and some were settled in earlier tickets. I ran them all, and each could hurt a user.
- **A worker that waits for `released` before it answers a scan costs the query all of that scan's keys.** A got the scan for `query 0 200 3 2000`, sent `release 150 200` and waited. It got `released` after 1.8 s, and the client got `missing 0 200` and `partial 0`. This is the ticket's case 4 with keys that overlap, and belongs to the open question in NOTES.md.
- **One slow client holds up a release far beyond its query's time.** With TIMEOUT_MS 1000 and 4 KB payloads, a client that read nothing held up `released` for 61 s. One that read 8 KB a second was still holding it up when I stopped, after 180 s. A later release of unrelated keys waited too.
- **A late worker that sends one row and hangs beats a sound copy.** With TIMEOUT_MS 1000, A sent one row at 550 ms, and its copy took 150 ms. The reply was `partial 1`, with all keys missing.
- **One bad record disconnects every copy.** A payload with a CR took all three workers that held it off the relay in one query.
- **Copies that disagree can lose a record from a `complete` reply.** A sent key 1 with score 90 and dropped. B was asked for what comes after `1:90`, so a key 2 with score 95 isn't asked for, and the reply was `complete 1`.
- **Pages never bring a record that a worker jumped over.** After `1:90` and then `2:95`, the page was partial, but its cursor went on from `1:90`.
- **A stranger can empty everyone's answers.** One that announced a wider range than the real workers was chosen over them, and sent `end`. The client got `complete 0`.
- **Short of memory, even a ten-row query can be reset without `error full`.** With `STET_MEMORY=64M`, four queries at once over 16,128 ranges had two connections reset. The workers stayed.

### Also tried, with nothing found
- Some 360,000 random replies, including 42,000 walks through all the pages, from ten clients at once, while overlapping workers stalled, failed, dropped, dialed in, released keys and deleted their records. Each was checked against the data, and each `released` against its worker's open scans.
- The extreme keys and scores, odd text in questions and payloads, bad and overlong lines, forged cursors, and a cursor after a restart.
- Releases at both limits on ranges, and 16,384 slices with the longest question and payloads.
- 8,000 queries sent at once on one connection, a client that closes its sending side, a query that outlasts the idle time, and a worker that hangs up just after `end`.
- SIGTERM with a hung worker, half a line, and a waiting release.
- Copies that all send `fail` in turn. The time grows at least with the square of their number, but it takes more copies than anyone would run: 0.3 s for 1,000, and 7 s for 4,000.

### What's called proved
README.md said that a worker's answers are proved to count unless it's expelled, lost or canceled. The claims also let off a worker in a race that sends `end`, with the rows that arrive along with it. In a scratch copy, I had `Query.judge` treat `end` as a loss: all 213 claims were still proved, though eight tests failed. README.md now says that this is only tested.
