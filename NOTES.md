# Notes

## Open questions
SPEC.md is a short brief, so these were decided here. The owner may want other answers.

- **What are keys and scores?** Whole numbers. The highest score comes first, and of two equal scores the lower key.
- **What makes two records the same?** Their key. If workers give several records for one key, only the first to come up in the merge is sent.
- **What if overlapping workers disagree about a record?** They are taken to hold the same data. A retry resumes where the lost worker stopped, so a record that the new worker ranks before that point is never seen, and the reply can still be called complete. It stays in order and has no key twice.
- **Can a reply have records from a range that it lists as missing?** Yes. Records are sent as they are merged, so those that a worker gave before it dropped stay in the reply.
- **Who may connect?** Anyone who can reach a port. Workers have a port of their own, so that it can be kept on a private network.

## Rules that must always hold
1. I never get a record twice, however the workers overlap and whatever is retried.
2. My records come in order, even when the reply is partial.
3. A reply is called complete only when every key in my range was covered.
4. The missing ranges are exact: every key that went unanswered is listed, and no other.
5. Each key is asked of one worker at a time, which holds it, and the range is cut into as few slices as possible.
6. If a worker drops, the others that hold its keys are asked while time remains. When my time is up, I get what there is.
7. A worker is never asked for more records than my reply still has room for.
