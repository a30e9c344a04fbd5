// One worker's releases that have yet to be answered. They are kept with its connection and not in
// the hub, so that however many pile up, they use only that connection's memory.
import shared_state
import ./cover { WorkerId }
import ./hub { Shared }
import ./wire { Release }

const max_answers_at_once = 256

pub shared port Unanswered = Backlog { add, is_empty, first_few, remove_first }

pub data Backlog { worker: WorkerId, releases: Deque<Release> = Deque() }

fn Backlog.add(edit self, release: Release) {
  @releases.push_back(release)
  hub.line_queued.derive(@worker).wake_all()
}

fn Backlog.is_empty(self) -> Bool { @releases.is_empty() }

fn Backlog.first_few(self) -> List<Release> {
  List.filled_by(min(@releases.size, max_answers_at_once), at => @releases[at])
}

fn Backlog.remove_first(edit self, count: Size) {
  for _ in 0..count { @releases.pop_front() }
}

// Whether it's worth calling `take_answers`.
pub fn are_due(id: WorkerId) -> Bool {
  not Unanswered.is_empty() and shared_state.read(Shared, hub => hub.may_answer(id))
}

// Removes the next releases that needn't wait, and returns the lines that answer them.
pub fn take_answers(id: WorkerId) -> Text {
  next = Unanswered.first_few()
  count = shared_state.change(Shared, (hub, _) => hub.drain(id, next))
  Unanswered.remove_first(count)
  next[..count].map(wire.release_line).join("")
}
