# Ask Every Shard

A TCP relay that spreads one question over workers holding different key ranges. SPEC.md has the brief.
