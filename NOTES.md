# Notes

## Open questions
SPEC.md is a short brief, so these were decided here. The owner may want other answers.

- **What are keys and scores?** Whole numbers. The highest score comes first, and of two equal scores the lower key.
- **What makes two records the same?** Their key. If workers give several records for one key, only the first to come up in the merge is sent.
- **What if overlapping workers disagree about a record?** They are taken to hold the same data. A retry resumes where the lost worker stopped, so a record that the new worker ranks before that point is never seen, and the reply can still be called complete. It stays in order and has no key twice. The alternative is to start a retry from the top and list such a key as missing, which pulls the slice's records again.
- **Should a slow worker count as dropped?** It does, so a second copy can make a reply worse. If workers take 600 ms and the query allows 1000 ms, one worker gives a complete reply, but two give an empty, partial one, as each is canceled in turn. The alternative is to keep the first scan open beside the second, which gives up rule 5.
- **Is a lost slice retried at once?** No, only when the merge needs more than it gave. If another worker is silent until then, the retry may have just a tenth of the time. The alternative is to ask at once, for records that may not be needed.
- **Does a retry wait for a worker to dial in?** No. It uses those that are connected at that moment, so a worker that is back 50 ms later isn't asked, however much time is left. Waiting would hold up the whole reply.
- **Is a slice retried if its worker sends a record out of order or out of range?** No. The worker is disconnected and the slice is listed as missing, even if others hold it, since the reply may already have passed a record that it should have had. It could be retried where the reply has no records yet.
- **What makes a covering set small?** It has the fewest slices. Where workers hold several ranges each, it may use four workers when one holds all of those keys. Finding the fewest workers is set cover, which could only be approximated.
- **Can a reply have records from a range that it lists as missing?** Yes. Records are sent as they are merged, so those that a worker gave before it dropped stay in the reply.
- **Is rule 7's room for each worker, or for each scan?** For each scan. The merge needs a first record from every slice, so a worker with several slices may be asked for more than the room in all.
- **Who may connect?** Anyone who can reach a port. Workers have a port of their own, so that it can be kept on a private network. Clients have no quota, so one can use up the memory and get the others `error full`.

## Rules that must always hold
1. I never get a record twice, however the workers overlap and whatever is retried.
2. My records come in order, even when the reply is partial.
3. A reply is called complete only when every key in my range was covered.
4. The missing ranges are exact: every key that went unanswered is listed, and no other.
5. Each key is asked of one worker at a time, which holds it, and the range is cut into as few slices as possible.
6. If a worker drops, the others that hold its keys are asked while time remains. When my time is up, I get what there is.
7. A worker is never asked for more records than my reply still has room for.

## Other rules that a user would notice
- In choosing the covering set, a tie goes to a worker that is already chosen, and then to the one with the fewest open scans.
- A slice is first asked for an even share of LIMIT. It's asked again, for up to twice as many, only when the merge can't go on without it. A batch has at most 1024 records, and fewer if there are more than 8 slices.
- A lost slice is listed as missing only if the reply needs more than it gave.
- A retry leaves out the workers that already had these keys in this query.
- A worker has half of the query's remaining time for each batch, or nine tenths if others don't hold all of its slice. Then its scan is canceled and counts as lost.
- A query's time runs from when the relay reads it, and goes on while the client is slow to read.
- A worker that sends a bad line, or more rows than were asked for, is disconnected, and its slices are retried. So a record whose payload isn't allowed disconnects each worker that sends it.
- Scans wait in line for a worker that is behind with its reading, and that counts against its time. It never hears of one that is canceled meanwhile.
- A client that is silent for 60 s between queries is disconnected.
- While over 60% of the memory limit is in use, new queries and workers get `error full`, and a query ends with what it has as soon as another record comes for it. Its workers stay connected. Beyond 75%, a large reply may be cut off.
- At a shutdown, a running query has about one more second, in which workers can still answer, and then ends with what it has. Queries that were sent behind it on its connection share that second.
