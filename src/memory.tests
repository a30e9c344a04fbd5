import sim

shared port Tries = Counter { next }

type Counter { count: Int = 0 }

fn Counter.next(edit self) -> Int {
  @count += 1
  @count
}

test "work that runs out of memory is tried until it finishes" with Tries = Counter {} {
  sim.allow_panics(5)
  retry_if_stopped(() => if Tries.next() <= 5 { out_of_memory() })
  expect Tries.next() == 7
}
