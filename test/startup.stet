// Checks that the time to start grows with what's stored, and not with the square of an estate's
// size. It compares two times, so that a slow machine passes too.
import exec
import json { Json }
import ./running { join, start }

data NewHeir { name: Text, share: Text }
data NewEstate is Json { decedent: Text, net_cents: Int, heirs: List<NewHeir> }
data Saved is Json { id: Text }

const heirs_in_all = 200_000

// Opens an account, and records `heirs_in_all` heirs in estates of this size.
fn record_estates(heir_count: Size) {
  var server = start()
  api = join("ann{heir_count}")
  heirs = List.filled(heir_count, NewHeir { name: "Eve", share: "1/{heir_count}" })
  body = json.encode(NewEstate { decedent: "Dora", net_cents: 1, heirs })
  for _ in 0..heirs_in_all / heir_count { _ = api.post_json<Saved>("/estates", body) }
  _ = exec.stop(server, :kill, 0s)
}

// Other work on the machine only slows a start, so the quickest of several is the fairest.
fn quickest_start() -> Duration {
  var quickest = 1h
  for _ in 0..7 {
    began = Clock.monotonic()
    var server = start()
    quickest = min(quickest, Clock.monotonic() - began)
    _ = exec.stop(server, :kill, 0s)
  }

  quickest
}

fn main() {
  record_estates(100)
  small = quickest_start()
  record_estates(1_000)
  both = quickest_start()

  // There are now twice as many heirs, so a start should take about twice as long.
  Console.print("A start took {small} with the small estates, and {both} with the large ones too.")
  if both > small * 4 { panic("large estates slow a start too much") }
}
