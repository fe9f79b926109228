import ./block { Block }
import ./samples { block_at, tree_with }

fn hour(number: Int) -> Period { Period.starting(Moment.epoch() + 1h * number, 1h) }

test "a long period is folded as it's gathered, and keeps its total and its bounds" {
  var gathered = Traffic.new(hour(0).spanning(hour(29)))
  for number in 0..30 {
    readings = List.filled_by(2_000, i => {
      Reading { address: Block.of_address(:v4(u32(i * 30 + number))), bytes: 1 }
    })

    gathered.add(hour(number), Tree.of(readings))
    expect gathered.whole.nodes.size <= max_unfolded_nodes
  }

  gathered.compact()
  expect gathered.total() == Bounds { at_least: 60_000, at_most: 60_000 }
  expect gathered.whole.nodes.all(node => node.bytes <= 60_000 / 1_000)
  bounds = gathered.bounds(Region { block: block_at("0.0.16.0/20") })
  expect 4_000 <= bounds.at_least <= 4_096 <= bounds.at_most <= 4_200
}

test "a period whose total is too large for an Int is refused" {
  var gathered = Traffic.new(hour(0).spanning(hour(1)))
  gathered.add(hour(0), tree_with([("192.0.2.1", Int.max_value())]))
  expect gathered.add(hour(1), tree_with([("192.0.2.1", 1)])) fails error.Error { status: 422, .. }
}
