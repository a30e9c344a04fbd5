// What a query remembers of the workers that were in its races.
//
// A worker that is lost for some keys isn't asked for them again. That's recorded in one of two
// ways, and `Query.plan` leaves out the workers in both:
// - Outside a race, the keys only pass to slices that are cut from the lost one afterwards. So it's
//   enough that those inherit its `Source.tried`. That's cheaper than `History`, where each plan
//   goes through all of a worker's losses, and a large query can have thousands.
// - In a race, the keys go on in a rival slice, which began before the loss and may have other keys
//   too. So the loss is recorded here, by its keys.
//
// A late worker's backups don't inherit that worker in `tried`. If they only beat it, it may be
// asked again, and if it's lost, that's recorded here.
import ./cover { Holding, WorkerId }
import ./keys { Range, in_any }

pub type History { lost: Map<WorkerId, List<Range>> = Map(), late: Set<WorkerId> = Set() }

pub fn History.new() -> History {
  claim every worker: WorkerId {
    every key: Int { not result.has_lost(worker, key) }
  }

  History {}
}

pub spec fn History.has_lost(self, worker: WorkerId, key: Int) -> Bool {
  @lost.get(worker) is some(ranges) and in_any(ranges, key)
}

// The worker dropped, failed or ran out of time for these keys.
pub fn History.add_lost(edit self, worker: WorkerId, range: Range) {
  claim every other: WorkerId {
    every key: Int {
      @has_lost(other, key)
        == ((old self).has_lost(other, key) or (other == worker and range.has(key)))
    }
  }

  @lost.get_or_insert(worker, []).push(range)
}

// The worker was late, and another answered first.
pub fn History.add_late(edit self, worker: WorkerId) { @late.add(worker) }

spec fn holds_key(holdings: [Holding], worker: WorkerId, key: Int) -> Bool {
  any held in holdings { held.worker == worker and held.range.has(key) }
}

// Leaves out the keys that each worker was lost for, and marks those that were late.
pub fn History.offers(self, holdings: [Holding]) -> List<Holding> {
  claim every worker: WorkerId {
    every key: Int {
      holds_key(result, worker, key)
        == (holds_key(holdings, worker, key) and not @has_lost(worker, key))
    }
  }

  claim every offer in result {
    any held in holdings { held.worker == offer.worker }
  }

  var offers = List<Holding>()
  for held in holdings {
    offer = Holding { ..held, was_late: @late.has(held.worker) }
    if @lost.get(held.worker) is some(lost) {
      offers.append(held.range.without(lost).map(range => Holding { ..offer, range }))
    } else {
      offers.push(offer)
    }
  }

  offers
}
