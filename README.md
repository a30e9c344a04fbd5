# Ask Every Shard

When records are spread over many machines, a client still wants to ask one question, such as "what are the ten best matches?". This relay passes the question to the right machines, and merges their answers into one sorted reply. If a machine fails, the relay asks another that has the same records. If none does, the reply says exactly which part went unanswered.

- A **key** is a whole number that names a record. Each key has at most one record.
- A **score** is a whole number that says how well a record answers the question. The highest score comes first.
- A **worker** is a program that holds the records for some ranges of keys. It connects to the relay, and scores its records when it's asked. Several workers may hold the same keys.
- A **client** is a program that asks the relay for the best records in a range of keys.

The relay saves nothing. It has no sign-in and no quotas, so keep both of its ports on a network that you trust.

## Try it
You need Stet and Python 3.10. From this folder, build the relay, and start it with two workers. One holds the keys 0 to 59, and the other 40 to 99.

    $ stet build
    $ tmp/main --clients 127.0.0.1:7000 --workers 127.0.0.1:7001 &
    $ relay=$!
    $ sleep 1
    $ python3 demo/worker.py 127.0.0.1:7001 0 60 &
    $ python3 demo/worker.py 127.0.0.1:7001 40 100 &
    $ sleep 1

Ask for the best 3 records of the keys 0 to 99, within 1000 ms. Each row has a key, a score and the worker's own text.

    $ python3 demo/ask.py 127.0.0.1:7000 0 100 3 1000
    row 30 100 item-30
    row 60 99 item-60
    row 90 98 item-90
    complete 3

Nobody holds the keys from 100 on, so a reply that needs them is partial.

    $ python3 demo/ask.py 127.0.0.1:7000 50 120 2 1000
    row 60 99 item-60
    row 90 98 item-90
    missing 100 120
    partial 2

You can also go through an answer a page at a time. This gets all the records of the keys 55 to 61, three to a page.

    $ python3 demo/pages.py 127.0.0.1:7000 55 62 3 1000
    row 60 99 item-60
    row 57 89 item-57
    row 59 62 item-59
    next 55:62:59:62_4b305a5c2d5c87ee
    complete 3
    row 56 52 item-56
    row 61 35 item-61
    row 58 25 item-58
    next 55:62:58:25_d7746bc2620dd93a
    complete 3
    row 55 15 item-55
    complete 1

Stop the relay. The demo's workers exit when it does.

    $ kill $relay

When the relay is stopped, running queries get about one more second, and then end with what they have. It exits with 2 if an option is wrong or missing, and with 1 if it can't listen on a port.

## The protocol
Every message is a line of UTF-8 over TCP, with one space between fields. The relay ends its lines with LF, and also accepts CR LF. A range `FROM TO` includes FROM but not TO, and can't be empty. QUESTION and PAYLOAD are the rest of their line. They may not hold a CR, and the relay passes them on unchanged.

**Records go from the highest score to the lowest, and by ascending key within a score.**

### Queries
A client sends `query FROM TO LIMIT TIMEOUT_MS [QUESTION]`. Its time runs from when the relay reads that line, even if the client is slow to read the reply. Queries on one connection are answered in turn, each with these lines:

| Line | Meaning |
|-|-|
| `row KEY SCORE [PAYLOAD]` | This is one of the best LIMIT records. Rows are sent as they are merged. |
| `missing FROM TO` | These keys went unanswered, so records of theirs may be lacking. The ranges ascend, and never touch. |
| `complete COUNT` or `partial COUNT` | This is the last line, with the number of rows. It's `complete` when nothing is missing. |

A reply that is cut off before its last line says nothing about what was covered. A client may close its sending side and still get its replies. One that is silent for 60 s between queries is disconnected.

### Pages
`page FROM TO LIMIT TIMEOUT_MS CURSOR [QUESTION]` asks for one page of an answer, and can be mixed with queries. CURSOR is `-` for the first page. The reply is like a query's, with the line `next CURSOR` just before its last. Send that cursor to get the next page. The last page is complete, has fewer than LIMIT rows, and has no cursor.

The cursor gives each key a *place* in the order of records, which at first is the start. A page has the best LIMIT records that come after their own key's place. It then moves the keys on:
- If the page has LIMIT rows, the keys that it covered move to its last row. Keys that were already at or past that row stay there, and aren't listed as missing.
- If it has fewer, the keys that it covered are *finished*. Later pages neither ask for them nor list them.
- Missing keys stay where their worker had got to, and the next page tries them again. So their records come later, and may outrank rows that you already have.

While the data stays the same, the pages have every record exactly once. If a record's score changes between pages, you may see it twice or never.

A cursor is one word of printable ASCII. It never expires, can be used twice, and works on any connection or after a restart. LIMIT and TIMEOUT_MS may differ from page to page, but FROM, TO and QUESTION may not. The cursor has a checksum, which catches slips but doesn't stop a forger.

A cursor can hold 256 *stretches*, which are runs of neighboring unfinished keys with the same place. If it would need more, the page has the line `stuck` in place of `next CURSOR`. Throw that page's rows away and ask for it again later, or page through narrower ranges.

### Workers
A worker begins with `hold FROM TO [FROM TO]...`, and gets `ok`. To gain keys, it connects again. The relay cuts each query's range into *slices*, and asks one worker to *scan* each. A worker may have many scans open at once, and tells them apart by the word ID. demo/worker.py is a whole worker.

| The relay sends | What the worker does |
|-|-|
| `scan ID FROM TO COUNT AFTER [QUESTION]` | It sends the range's first COUNT records in order, each as `row ID KEY SCORE [PAYLOAD]`. AFTER is `-`, or else the `KEY:SCORE` that the records have to come after. |
| `more ID COUNT` | It sends the next COUNT records. It ignores this if it has ended the scan. |
| `cancel ID` | It forgets the scan. Rows that are already on their way do no harm. |
| `ping` | It sends `pong`. |

A worker sends `end ID` when a scan has no more records, or `fail ID` to have others asked.

For each `scan` or `more`, a worker has nine tenths of the time that the query had left, and the scan is then canceled. At half of that remaining time the worker is *late*. If others hold all of the slice, they are then asked too, as its *backups*. The side that first answers for all of the keys goes on, and the other is canceled.

Pings come every 10 s, and a worker that sends no byte for 30 s is dropped, as if it had hung up. A worker is never dropped for being behind with its reading, though its scans wait in line and may run out of time. Its pings wait too, so it may send `pong` unasked.

### Giving up keys
At any time after `ok`, a worker may send `release FROM TO`. It keeps its connection, even if it has no keys left, and its open scans go on. Keys that it doesn't hold are ignored, so a release can be repeated. Releases are answered in the order that they were sent:

| Line | Meaning |
|-|-|
| `released FROM TO` | The worker no longer holds these keys, and deletes their records. |
| `refused FROM TO` | That would go over a limit on ranges, so nothing has changed. |

The relay decides a release as soon as it reads it. From then on the keys don't count toward the limits, and the worker gets no new scan for them. So to move keys without a gap, connect their new worker first.

**`released` waits until the worker's open scans of those keys have ended or been canceled.** Until then, the worker has to keep the records and go on answering. That can take as long as those queries run, and longer if a client is slow to read. A refusal waits only for the answers before it. A release that is still waiting when the connection ends gets no answer.

### Errors
After `error REASON`, the relay closes the connection.

| REASON | Cause |
|-|-|
| `bad line` | The line isn't one of those above, or a field is missing or outside its limits. |
| `line too long` | The line is over its limit. |
| `bad cursor` | The cursor is damaged, or was made for another range or question. |
| `full` | The relay has no room for this connection, this query or these ranges. |
| `row not asked for` | The worker sent more than COUNT records. |
| `row out of range or out of order` | The worker sent a record that doesn't belong at that point of its scan. |

### Limits
FROM, TO and KEY are from 0 to 2^63 - 1, and SCORE is a signed 64-bit number. LIMIT is from 1 to 1,000,000, and TIMEOUT_MS from 1 to 600,000. A question has up to 1024 bytes, a payload 4096 and a cursor 32,768. A line has up to 2 KB for a query, 34 KB for a page, and 16 KB from a worker.

A worker announces and holds up to 256 ranges, and all workers together hold up to 16,384. Ranges that one worker holds count as one if they touch or overlap. The process's limit on open files bounds the connections.

### Memory
`STET_MEMORY`, as in `STET_MEMORY=64M`, limits the relay's memory. A slice takes about 800 bytes, so 64 MB has room for some 180 queries of 256 slices. Also allow 1 MB for every three clients that may be connected at once.

When over 60% is in use, queries give way, whichever client used the memory. New ones get `error full`. A running one ends with what it has, as soon as another record comes for it or it needs another scan. Workers stay connected and can release keys, and new ones get `error full` only from 70%.

Two loads are too much for that. A query that needs more than is left below 75% may have its connection reset, with no last line. And each client's connection takes 10 KB to 74 KB, so enough of them can take the relay past about 85%, where a sound worker may be disconnected.

## What's proved, and what's tested
Stet's compiler proves rules about how the relay decides what to ask and what to send. Whatever the workers answer, the records that it chooses for a reply are in order, have no key twice, and were all sent by workers. If the reply needed an answer for a key and didn't get one, that key is among the missing. Workers are asked only for keys that they are found to hold.

Everything around those decisions is only tested: reading and writing lines, finding who holds which keys, passing messages between connections, waking up in time, memory and shutting down. So is getting every record exactly once over all the pages. The proofs don't rule out a crash or a hang, and nothing can check that a worker sends all the records that it has.

`stet prove --thorough` checks the proofs, and `stet test --thorough --scripts` runs the tests.

### What's proved
Given the workers' answers, the time left and the ranges on offer:
- A key is missing unless its slice's worker said `end`, or the slice got as far as the last row of a reply that has LIMIT rows. The rows of a scan that misplaced a record don't count toward that. No other key is missing.
- If a key isn't missing, its record is absent only if the reply is full of better ones, the page starts past it, or a worker went past it without sending it.
- A range is cut into the fewest slices, among the workers that the query hasn't ruled out. A retry or a backup goes on from where its slice stopped.
- A scan is never asked for more records than the reply has room for.
- Until the reply ends, a scan that has no backups and isn't one gets nine tenths of its time before it's canceled. Backups are asked only for a scan that is late or marked as lost. A shutdown or short memory can shorten the time.
- Once the time is up, the reply is finished and nobody more is asked.
- A page moves the keys as described above, and nothing that it sent is due again. No cursor is accepted for keys outside FROM and TO.
- In the relay's own lists, a release takes just its own keys from just its own worker, and `released` doesn't fall due while that worker has an open scan of them.

### What's only tested
Besides the jobs above:
- That backups are asked when they're due, which side wins, and that the winner's answers all count.
- Which worker wins a tie, and how large the batches are.
- That a cursor reads back as it was written, that slips in it are caught, and when a page is stuck.
- That the list of open scans is right, that queries respect a release, and that every release is answered, in order and only when it's due.
- That a query's work doesn't grow with the square of its slices or of the workers. It does if thousands of copies of the same keys fail in turn.

## The code
src/query.stet decides what a query asks and when, with src/cover.stet to choose the workers, src/race.stet for backups and src/merge.stet to merge the records. src/clients.stet and src/workers.stet handle the connections, and talk to each other through src/hub.stet, whose parts are in src/hub. NOTES.md has the rules that must always hold, and the finer points.

Most modules have tests beside them, and src/model.tests tries queries against random workers. src/scenes runs the whole relay on a simulated network, with a file for each topic. The scripts in test/ run it on real sockets, with the largest sizes and with little memory. Both use the pretend worker in test/support/worker.stet. slow/patience.stet takes over four minutes, so it's run by hand.
