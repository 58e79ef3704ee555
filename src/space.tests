test "gaps are filled before the file grows" {
  var space = Space.around([Extent { at: 30, size: 10 }, Extent { at: 5, size: 5 }])
  expect space.allocate(15).at == 10
  expect space.allocate(6).at == 40
  expect space.allocate(5).at == 0
  expect space.allocate(5).at == 25
  expect space.allocate(1).at == 46
}

type Length = Int where 1 <= it <= 20

test "it finds the place that a search of every byte does" (
  live: List<(u8, Length)>,
  sizes: List<Length>,
) {
  var space = Space.around(live.map(((at, size)) => Extent { at, size })), used = Set<Int>()
  for (at, size) in live { used.extend(List.filled_by(size, i => Int(at) + i)) }

  for size in sizes {
    var at = 0
    while any byte in at..at + size { used.has(byte) } { at += 1 }
    expect space.allocate(size) == Extent { at, size }
    used.extend(List.filled_by(size, i => at + i))
  }
}
