import ./hub { busy_hub, in_little_memory }

test "a query is closed in little memory, and its scans are canceled, however many it had" {
  slice_count = each(1, 64, 65, 4096)
  with Shared = busy_hub(1, slice_count) {
    _ = take_all_lines()
    in_little_memory(() => close_query(1))
    expect take_all_lines().count("cancel") == slice_count
    expect not shared_state.read(Shared, hub => hub.has_queries())
  }
}

fn take_all_lines() -> Text {
  var lines = ""
  while shared_state.read(Shared, hub => hub.has_lines(1)) {
    lines.add(shared_state.change(Shared, (hub, _) => hub.take_lines(1)))
  }

  lines
}
