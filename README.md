# Ask Every Shard

A TCP relay that spreads one question over workers holding different key ranges, merges their sorted replies, and says exactly which ranges went unanswered. It saves nothing. It has no sign-in, so keep both of its ports on a network that you trust.

## Try it
Build the relay with `stet build`, and start it with two overlapping workers. The demo needs Python 3.10.

    tmp/main --clients 127.0.0.1:7000 --workers 127.0.0.1:7001 &
    sleep 1
    python3 demo/worker.py 127.0.0.1:7001 0 60 &
    python3 demo/worker.py 127.0.0.1:7001 40 100 &

Ask for the best 3 records of the keys 0 to 99, within 1000 ms. Then ask for keys that nobody holds all of.

    $ python3 demo/ask.py 127.0.0.1:7000 0 100 3 1000
    row 30 100 item-30
    row 60 99 item-60
    row 90 98 item-90
    complete 3
    $ python3 demo/ask.py 127.0.0.1:7000 50 120 2 1000
    row 60 99 item-60
    row 90 98 item-90
    missing 100 120
    partial 2

## The protocol
Messages are lines of UTF-8, with one space between fields. Keys are whole numbers from 0, and a range `FROM TO` includes FROM but not TO, which is at most 2^63 - 1. Each key has at most one record. Scores are signed 64-bit whole numbers. **Records go from the highest score to the lowest, and by ascending key within a score.** QUESTION and PAYLOAD are the rest of their line, may not hold a CR, and are passed on unchanged.

After `error REASON`, the relay closes the connection.

### Clients
A client sends `query FROM TO LIMIT TIMEOUT_MS [QUESTION]`. Queries on one connection are answered in turn, each with:

| Line | Meaning |
|-|-|
| `row KEY SCORE [PAYLOAD]` | One of the best LIMIT records. They are sent as they are merged. |
| `missing FROM TO` | These keys went unanswered, so records of theirs may be lacking. The ranges ascend, and never touch. |
| `complete COUNT` or `partial COUNT` | The last line, with the number of rows. It's `complete` when nothing is missing. |

A reply that is cut off before its last line says nothing about what was covered.

### Workers
A worker begins with `hold FROM TO [FROM TO]...`, and gets `ok`. To change its ranges, it dials in again. It may have many scans open at once.

| The relay sends | The worker |
|-|-|
| `scan ID FROM TO COUNT AFTER [QUESTION]` | sends the range's first COUNT records in order, each as `row ID KEY SCORE [PAYLOAD]`. AFTER is `-`, or on a retry the `KEY:SCORE` that the records have to come after. |
| `more ID COUNT` | sends the next COUNT. It ignores this if it has ended the scan. |
| `cancel ID` | forgets the scan. Rows that are already on their way do no harm. |
| `ping` | sends `pong`. Pings come every 10 s, and a worker that is silent for 30 s is dropped. |

A worker sends `end ID` when a scan has no more records, or `fail ID` to have others asked. demo/worker.py is a whole one.

### Limits
LIMIT is 1 to 1,000,000, and TIMEOUT_MS is 1 to 600,000. A question has up to 1024 bytes, and a payload up to 4096. A worker announces up to 256 ranges, and all workers together hold up to 16,384.

In one run on loopback, a million short records from eight workers took 1.3 s. Each round trip looks at all of a query's slices, so a query with 16,384 of them merged only about 5,000 records a second.

## What's proved, and what's tested
Proved, for every input:
- The records that the merge releases are in order, have no key twice, and are within the range and the limit. None is made up, and a key that it received is left out only if the reply is full of records that come no later.
- Each key of a query is in exactly one slice. The ranges reported as missing are exactly the keys whose slice neither ended nor got as far as the last record of a full reply.
- A plan cuts its range with no gap or overlap. Each piece goes to a worker that holds all of it, or to nobody only if none of the workers on offer holds any of it, and no piece could have been longer.
- The function that sizes a batch never exceeds the room that it's given.

Checked on every record at run time: that it's within its slice, in order, and was asked for.

Only tested: finding the workers on offer and following the plan, that the plan has the fewest slices, retries, time limits, reading and writing the lines, and shutting down. src/model.tests compares replies with one sorted list while workers stall and drop at random. src/main.tests runs the relay on a simulated network, and test/run.stet runs it on real sockets, with each of the largest sizes and with 300 clients.

## The code
src/cover.stet chooses workers, src/merge.stet merges their streams, and src/query.stet decides what to ask and when. None of them does any I/O. src/clients.stet and src/workers.stet handle connections, and talk to each other through src/hub.stet. src/wire.stet has the lines.
