import ./space { Extent }

fn entry(number: Size) -> Entry {
  cell = Point { x: 0, y: 0 }
  index = Blob { extent: Extent { at: 0, size: 0 }, checksum: 0 }
  Entry { number, word: :paint, top_left: cell, bottom_right: cell, patches: 1, regions: 1, index }
}

fn history_of(strokes: Size) -> History {
  var history = History()
  for number in 1..=strokes { history.add(entry(number)) }
  history
}

fn numbers(entries: [Entry]) -> List<Int> { entries.map(kept => Int(kept.number)) }

test "undo goes from the newest, and redo from the oldest" {
  var history = history_of(4)
  expect numbers(history.travel(:undo, 3)) == [4, 3, 2]
  expect numbers(history.travel(:redo, 2)) == [2, 3]
  expect history.travel(:undo, 4) fails TooFew { direction: :undo, available: 3 }
  expect history.travel(:redo, Int.max_value()) fails TooFew { direction: :redo, available: 1 }
  expect numbers(history.kept) == [1, 2, 3, 4] and history.standing == 3
}

test "the 101st stroke forgets the oldest" {
  expect history_of(100).keeps(1)
  expect numbers(history_of(101).kept) == List.filled_by(100, at => at + 2)
}

test "a new stroke forgets the undone ones first, so the oldest may stay" {
  var history = history_of(100)
  _ = history.travel(:undo, 1)
  history.add(entry(101))
  expect history.kept.size == 100 and history.keeps(1) and not history.keeps(100)
}

test "a refusal says how many strokes there are" {
  expect "{TooFew { direction: :redo, available: 2 }}"
    == "can't redo that many strokes: 2 can be redone"
}

test "forgetting takes the oldest strokes, and leaves the undone ones to be redone" {
  var history = history_of(4)
  _ = history.travel(:undo, 2)
  expect history.forget(2) == history_of(2)
  expect history.travel(:undo, 1) fails TooFew { direction: :undo, available: 0 }
  expect numbers(history.travel(:redo, 2)) == [3, 4]
  expect history.forget(3) fails CantForget.too_few(2)
}

test "undone strokes are forgotten all together, or not at all" {
  var history = history_of(4)
  _ = history.travel(:undo, 3)
  before = copy history
  expect history.forget(each(2, 3)) fails CantForget.splits_undone(1, 4)
  expect history.forget(4) == before and history == History()
}
