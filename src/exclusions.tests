import ./samples { Part, Window }

type Parts = List<Part> where 1 <= it.size <= 20

// A report sees its exclusions only through these two questions, so their answers mustn't depend on
// anything but the addresses.
fn check_spelling(window: Window, parts: [Part]) {
  text = parts.map(part => "{window.net(part)}").join(",")
  excluded = Exclusions.read(text) else panic("the entries are well formed")
  expect excluded.nets() == parts.map(part => Block.of_net(window.net(part)).net())

  for asked in Part.all() {
    cells = asked.cells().filter(cell => window.has_addresses_in(cell))
    if cells.is_empty() { continue }

    covered = cells.count(cell => parts.any(part => part.cells().has(cell)))
    block = Block.of_net(window.net(asked))
    expect excluded.contains(block) == (covered == cells.size)
    expect excluded.overlaps(block) == (covered > 0)
  }
}

test "a block is excluded just if all of its addresses are, however they're written" (
  window: Window,
  parts: Parts,
) {
  check_spelling(window, parts)
}

test "sixteen cells make their whole window, and no fifteen of them do" {
  (window, missing) = (each(Window.all), each(0..=16))
  cells = List.filled_by(16, i => i * 7 % 16).filter(cell => cell != missing)
  check_spelling(window, cells.map(cell => Part { cell, free_bits: 0 }))
}
