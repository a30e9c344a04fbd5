# Notes

## Open questions
SPEC.md is a short brief, so these were decided here. The owner may want other answers.

- **What are keys and scores?** Whole numbers. The highest score comes first, and of two equal scores the lower key.
- **What makes two records the same?** Their key. If workers give several records for one key, only the first to come up in the merge is sent.
- **What if overlapping workers disagree about a record?** They are taken to hold the same data. A retry resumes where the lost worker stopped, so a record that the new worker ranks before that point is never seen, and the reply can still be called complete. It stays in order and has no key twice.
- **Can a reply have records from a range that it lists as missing?** Yes. Records are sent as they are merged, so those that a worker gave before it dropped stay in the reply.
- **Is rule 7's room for each worker, or for each scan?** For each scan. The merge needs a first record from every slice, so a worker with several slices may be asked for more than the room in all.
- **Who may connect?** Anyone who can reach a port. Workers have a port of their own, so that it can be kept on a private network.

## Rules that must always hold
1. I never get a record twice, however the workers overlap and whatever is retried.
2. My records come in order, even when the reply is partial.
3. A reply is called complete only when every key in my range was covered.
4. The missing ranges are exact: every key that went unanswered is listed, and no other.
5. Each key is asked of one worker at a time, which holds it, and the range is cut into as few slices as possible.
6. If a worker drops, the others that hold its keys are asked while time remains. When my time is up, I get what there is.
7. A worker is never asked for more records than my reply still has room for.

## Other rules that a user would notice
- The covering set has the fewest slices, which isn't always the fewest workers if they hold several ranges each. A tie goes to a worker that is already chosen, and then to the one with the fewest open scans.
- A slice is first asked for an even share of LIMIT. It's asked again, for up to twice as many, only when the merge can't go on without it. A batch has at most 1024 records, and fewer if there are more than 8 slices.
- A lost slice is retried, or listed as missing, only if the reply needs more than it gave.
- A retry uses the workers that are connected at that moment, apart from those that already had these keys in this query. The relay doesn't wait for one to dial in.
- A worker has half of the query's remaining time for each batch, or nine tenths if others don't hold all of its slice. Then its scan is canceled and counts as lost.
- A query's time runs from when the relay reads it, and goes on while the client is slow to read.
- A worker that sends a record out of order or out of range is disconnected. Its slice is listed as missing and isn't retried, since the reply may already have passed a record that it should have had.
- A worker that sends a bad line, or more rows than were asked for, is disconnected, and its slices are retried.
- Scans wait in line for a worker that is behind with its reading, and that counts against its time. It never hears of one that is canceled meanwhile.
- A client that is silent for 60 s between queries is disconnected.
- While over 60% of the memory limit is in use, new queries and workers get `error full`, and a query ends with what it has as soon as another record comes for it. Its workers stay connected. Beyond 75%, a large reply may be cut off.
- At a shutdown, a running query has about one more second, in which workers can still answer, and then ends with what it has. Queries that were sent behind it on its connection share that second.
