// Each pass over a recording allocates, so the bytes that an audit asks for also measure its work.

import cachekey { Call, audit }
import sim
import ./samples { call }

fn bytes_to_audit(calls: [Call], lifetime: Duration) -> Int {
  sim.bytes_allocated(() => { _ = audit(calls, lifetime) })
}

test "cache busters in the key don't make an audit quadratic" {
  calls = List.filled_by(2000, second => {
    query = if second % 5 == 0 { "page={second % 7} {second}=" } else { "page={second % 7}" }
    call(second, query, query, "{second % 7}")
  })

  expect bytes_to_audit(calls, 10m) < 6 * bytes_to_audit(calls[..500], 10m)
}
