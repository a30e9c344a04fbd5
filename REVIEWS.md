# Reviews

## 2027-01-06, of d7d1dda
Two bugs, both seen with the built relay on real sockets. While workers kept to the protocol and agreed on the data, no reply repeated a record, was out of order, or lacked a record without listing its key.

### Bug 1: a silent worker is dropped after 180 s, and not 30 s
**Input.** A sends `hold 0 100`, gets `ok`, and then sends nothing, not even `pong`, with its socket open. demo/worker.py does that after `kill -STOP`. Then B dials in with 0 to 50, and takes 200 ms for each batch. After 40 s, a client sends `query 0 100 3 1000`.

**Right answer.** B's best three rows, `missing 50 100` and `partial 3`. README.md says that a worker that is silent for 30 s is dropped, so A should be gone.

**What it did.** `missing 0 100` and `partial 0`, at 40 s and again at 170 s. It gave the right answer at 185 s. The log had `worker 1 left` at 180 s, with or without queries. When B was a prompt copy of all of A's keys, each `query 0 100 3 10000` still chose A until then, and took 5 s in place of 2 ms. The test of the 30 s is on the simulated network, and doesn't show this.

### Bug 2: slices that have already ended make the rest of a reply 20 times slower
**Input.** Every key has a record, whose score is 1000 minus the key. A holds the 256 even keys below 512, and B the 256 odd ones, each as a range. C holds 512 to 2,000,000, and waits 1 ms before each batch, as it would across a network. A client sends `query 0 2000000 1000000 60000`.

**Right answer.** `complete 1000000` in seconds. A's and B's scans all end with their first row, which leaves only C's, and `query 512 2000000 1000000 60000` is complete in 5 s, with 977 requests to C. NOTES.md allows smaller batches for many slices, but here just one has anything left to send.

**What it did.** `missing 512 2000000` and `partial 571397` after 60 s, though every worker was sound. With TIMEOUT_MS 600000 it took 103 s, and asked C 66,633 times, for about 15 records each. With 17 such small workers and unheld keys between their ranges, C was asked for one record at a time, which took 103 s without the 1 ms wait.

### For the owner to decide
README.md or NOTES.md allows each of these, and some were settled in earlier tickets. I ran them all, and each could hurt a user.
- **A worker that waits for `released` before it answers a scan costs the query all of that scan's keys.** A got the scan for `query 0 200 3 2000`, sent `release 150 200` and waited. It got `released` after 1.8 s, and the client got `missing 0 200` and `partial 0`. This is the ticket's case 4 with keys that overlap, and belongs to the open question in NOTES.md.
- **One slow client holds up a release far beyond its query's time.** With TIMEOUT_MS 1000 and 4 KB payloads, a client that read nothing held up `released` for 61 s. One that read 8 KB a second was still holding it up when I stopped, after 180 s. A later release of unrelated keys waited too.
- **A late worker that sends one row and hangs beats a sound copy.** With TIMEOUT_MS 1000, A sent one row at 550 ms, and its copy took 150 ms. The reply was `partial 1`, with all keys missing.
- **One bad record disconnects every copy.** A payload with a CR took all three workers that held it off the relay in one query.
- **Copies that disagree can lose a record from a `complete` reply.** A sent key 1 with score 90 and dropped. B was asked for what comes after `1:90`, so a key 2 with score 95 isn't asked for, and the reply was `complete 1`.
- **Pages never bring a record that a worker jumped over.** After `1:90` and then `2:95`, the page was partial, but its cursor went on from `1:90`.
- **A stranger can empty everyone's answers.** One that announced a wider range than the real workers was chosen over them, and sent `end`. The client got `complete 0`.
- **Short of memory, even a ten-row query can be reset without `error full`.** With `STET_MEMORY=64M`, four queries at once over 16,128 ranges had two connections reset. The workers stayed.

### Also tried, with nothing found
- Some 360,000 random replies, including 42,000 walks through all the pages, from ten clients at once, while overlapping workers stalled, failed, dropped, dialed in, released keys and deleted their records. Each was checked against the data, and each `released` against its worker's open scans.
- The extreme keys and scores, odd text in questions and payloads, bad and overlong lines, forged cursors, and a cursor after a restart.
- Releases at both limits on ranges, and 16,384 slices with the longest question and payloads.
- 8,000 queries sent at once on one connection, a client that closes its sending side, a query that outlasts the idle time, and a worker that hangs up just after `end`.
- SIGTERM with a hung worker, half a line, and a waiting release.
- Copies that all send `fail` in turn. The time grows at least with the square of their number, but it takes more copies than anyone would run: 0.3 s for 1,000, and 7 s for 4,000.

### What's called proved
README.md said that a worker's answers are proved to count unless it's expelled, lost or canceled. The claims also let off a worker in a race that sends `end`, with the rows that arrive along with it. In a scratch copy, I had `Query.judge` treat `end` as a loss: all 213 claims were still proved, though eight tests failed. README.md now says that this is only tested.
