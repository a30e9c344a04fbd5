import ./hub { busy_hub, in_little_memory }
import ./keys { span }

test "a worker is forgotten in little memory, and each query is told, however many scans it had" {
  (query_count, slice_count) = each((1, 1), (1, 4096), (4096, 1), (64, 64))
  with Shared = busy_hub(query_count, slice_count) {
    in_little_memory(() => leave(1))
    expect shared_state.read(Shared, hub => hub.roster().holdings_in(span(0, 1 << 40))) == []
    for query in 1..=query_count {
      events = shared_state.change(Shared, (hub, _) => hub.take_events(query))
      expect events.map(event => event.slice).sorted() == List.filled_by(slice_count, i => i)
      expect events.all(event => event.answer is :lost)
    }
  }
}

test "a worker is forgotten even if its task is canceled" with Shared = busy_hub(4, 256) {
  _ = tasks.within(1s, () => {
    _membership = Membership { id: 1 }
    _ = tasks.sleep(2s)
  })

  expect shared_state.change(Shared, (hub, _) => hub.take_events(4)).size == 256
}
