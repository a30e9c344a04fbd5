pub fn row(key: Key, score: Int) -> Record { Record { rank: Rank { key, score }, payload: "" } }

expect row(9, 5).rank.precedes(row(1, 4).rank)
expect row(1, 5).rank.precedes(row(9, 5).rank)
expect not row(1, 5).rank.precedes(row(1, 5).rank)
expect row(9, Int.max_value()).rank.precedes(row(1, Int.min_value()).rank)

expect is_behind(none, row(0, Int.max_value()).rank)
expect not is_behind(none, none)
