// A model that keeps every count that was posted. It can't say what a report's bounds should be,
// only that they have to contain the truth, so it suits traffic that's folded.
import addr
import random
import server/scenarios { wait }
import ../main { with_server }
import ../samples
import ./helpers {
  Site, Span, add_site, at, between, blocks_in, bounds_at, is_within, maybe_in, nets_in,
  subtracted_by_list,
}

with scenarios

data Posted { address: addr.Addr, bytes: Int, time: Moment }

fn check_heavy_is_true(site: Site, posted: [Posted], span: Span, excluded: [addr.Net]) {
  exclude = if excluded.is_empty() { "" } else { "&exclude={excluded.map(it => "{it}").join(",")}" }
  reply = site.heavy(span, "percent=5{exclude}")
  in_period = posted.filter(it => {
    span.from <= it.time < span.to and not excluded.any(block => block.contains(it.address))
  })

  expect is_within(in_period.sum(it => it.bytes), bounds_at(reply, "period.total"))
  expect blocks_in(reply).has("10.1.1.1/32")
  expect not maybe_in(reply).any(block => blocks_in(reply).has(block))

  for (list, subtracted) in subtracted_by_list(reply) {
    for i, block in nets_in(reply, list) {
      expect not excluded.any(it => it.contains_net(block))

      children = subtracted.filter(other => other != block and block.contains_net(other))
      inside = in_period.filter(it => block.contains(it.address))
      rest = inside.filter(it => not children.any(child => child.contains(it.address)))
      expect is_within(inside.sum(it => it.bytes), bounds_at(reply, "{list}.{i}.bytes"))
      expect is_within(rest.sum(it => it.bytes), bounds_at(reply, "{list}.{i}.without_children"))
      expect rest.sum(it => it.bytes) * (if list == "blocks" { 20 } else { 80 })
        >= in_period.sum(it => it.bytes)
    }
  }
}

test "reports are true of what was posted, when it's been folded and when it's been merged" {
  set_time_limit(120s)
  with_server(() => {
    site = add_site("acme")
    var rng = random.new(7), posted = List<Posted>()
    for time in ["08:00", "08:00", "08:20", "08:59", "09:00", "09:10"].map(it => at(it)) {
      var batch: List<Posted> = [Posted { address: :v4(0x0a01_0101), bytes: 300_000, time }]
      for _ in 0..2_500 {
        low_bits = rng.below(1 << (8 * (1 + rng.below(3))))
        address: addr.Addr = if rng.below(4) == 0 {
          :v6(0x2001 << 48, u64(low_bits))
        } else {
          :v4(u32(0x0a00_0000 + low_bits))
        }

        batch.push(Posted { address, bytes: rng.below(1_000), time })
      }

      site.save(time, batch.map(it => ("{it.address}", it.bytes)))
      posted.extend(batch)
    }

    // The first is heavy, and the others are inside folded nodes.
    excluded =
      ["10.0.0.0/25", "10.0.200.0/30", "10.77.0.0/24", "2001::7700/120"].map(it => samples.net(it))
    first_hour = between("08:00", "09:00")
    first_hour_v4 = posted.filter(it => it.time < first_hour.to and it.address is :v4(_))
    spans = [
      between("08:00", "10:00"),
      first_hour,
      between("08:00", "09:05"),
      between("08:15", "10:00"),
    ]
    for _ in 0..2 {
      for span in spans {
        check_heavy_is_true(site, posted, span, [])
        check_heavy_is_true(site, posted, span, excluded)
      }

      wait(26h)
      expect site.is_merged(first_hour, first_hour_v4.sum(it => it.bytes))
    }
  })
}
