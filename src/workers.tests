import ./hub { busy_hub, in_little_memory }
import ./keys { span }

test "a worker is forgotten in little memory, and each query is told, however many scans it had" {
  (query_count, slice_count) = each((1, 1), (1, 4096), (4096, 1), (64, 64))
  with Shared = busy_hub(query_count, slice_count) {
    in_little_memory(() => leave(1))
    expect shared_state.read(Shared, hub => hub.roster().holdings_in(span(0, 1 << 40))) == []
    for query in 1..=query_count {
      events = shared_state.change(Shared, (hub, _) => hub.take_events(query))
      expect events.map(event => event.slice).sorted() == List.filled_by(slice_count, i => i)
      expect events.all(event => event.answer is :lost)
    }
  }
}

test "a worker is forgotten even if its task is canceled" with Shared = busy_hub(4, 256) {
  _ = tasks.within(1s, () => {
    _membership = Membership { id: 1 }
    _ = tasks.sleep(2s)
  })

  expect shared_state.change(Shared, (hub, _) => hub.take_events(4)).size == 256
}

// All that a worker's task does for the queries.
type Chore = take_rows | refuse_rows | take_ends | take_lines | answer_releases

fn Chore.perform(self, query_count: Size, slice_count: Size) {
  scan_ids = List.filled_by(max_lines_per_change, i => {
    "{i % query_count + 1}.{i / query_count % slice_count}"
  })

  match self {
    :take_rows | :refuse_rows => hear(scan_ids.map(id => "row {id} 3 90"), self is :refuse_rows)
    :take_ends => hear(scan_ids.map(id => "end {id}"), false)
    :take_lines => expect shared_state.change(Shared, (hub, _) => hub.take_lines(1)) != ""
    :answer_releases => with Unanswered = Backlog { worker: 1 } {
      for from in [5, 0] {
        Unanswered.add(Release { range: span(from, from + 1), is_refused: false })
      }

      expect hub.take_release_answers(1) == "released 5 6\n"
    }
  }
}

fn hear(lines: [Text], is_memory_short: Bool) {
  (_, fault) = shared_state.change(Shared, (hub, tx) => {
    deliver(edit hub, edit tx, 1, lines.map(line => copy line.bytes), is_memory_short)
  })

  expect fault is none
}

// Otherwise clients could have the runtime stop that task, which ends the worker's connection.
test "a worker's task needs little memory, whatever the queries have asked of it" {
  (query_count, slice_count) = each((1, 16_384), (128, 128), (16_384, 1))
  chore = each(Chore.all)
  with Shared = busy_hub(query_count, slice_count) {
    in_little_memory(() => chore.perform(query_count, slice_count))
  }
}
