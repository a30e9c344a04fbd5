// A million rows from one large worker, beside many slices that soon have nothing to give.
import ./support/peers { Ports, expect_reply, rows, stripes, with_workers }
import ./support/relay
import ./support/worker { Worker }

fn expect_large_batches(ports: Ports, small: [Worker], large_from: Int, reply: Str) {
  large = Worker { ranges: "{large_from} 2000000", batch_delay: 1ms }
  reports = with_workers(ports, [large] + small, () => {
    expect_reply(ports, "query 0 2000000 1000000 60000", reply)
  })

  batch_count = reports[0].batch_count
  if batch_count >= 2000 { panic("the large worker gave {batch_count} batches") }
}

fn main() {
  relay.run("512 slices that end", none, ports => {
    small = [Worker { ranges: stripes(0) }, Worker { ranges: stripes(1) }]
    reply = rows(List.filled_by(1_000_000, key => key)) + "complete 1000000\n"
    expect_large_batches(ports, small, 512, reply)
  })

  relay.run("4,352 that end, between keys that nobody holds", none, ports => {
    small = List.filled_by(17, i => Worker { ranges: stripes(512 * i) })
    keys = List.filled_by(1_000_000, i => if i < 4352 { 2 * i } else { i + 4352 })
    missing = List.filled_by(4352, i => "missing {2 * i + 1} {2 * i + 2}\n").join("")
    expect_large_batches(ports, small, 8704, rows(keys) + missing + "partial 1000000\n")
  })
}
