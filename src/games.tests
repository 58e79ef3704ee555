// Generated games of strokes, undos, redos, forgetting and tidying, compared with a plain history.
import io
import system { FakeDisk }
import ./flood { NotEnclosed }
import ./forget
import ./grid { Point }
import ./helpers { printed }
import ./history { CantForget, Direction, Entry, TooFew }
import ./model { Game, Sketch, Sketches, sketched_area }
import ./new_map
import ./store
import ./stroke { Stroke }
import ./tidy
import ./turns
import ./undo
import ./map_folder

with Fs, Disk, FileInfo, FileControl = FakeDisk.new()

type Few = Int where 1 <= it <= 4
type Move = draw(Sketch) | undo(Few) | redo(Few) | forget(Few) | tidy
type Moves = List<Move> where it.size <= 12

fn describe(entry: Entry) -> Text {
  corners = "{entry.top_left} {entry.bottom_right}"
  "{entry.number} {entry.word} {corners} {entry.patches} {entry.regions}"
}

fn draw(edit game: Game, stroke: Stroke) {
  if game.apply(stroke) {
    _ = store.apply("map", stroke)
  } else {
    expect store.apply("map", stroke) fails NotEnclosed { .. }
  }
}

fn travel(edit game: Game, direction: Direction, count: Few) {
  available = if direction is :undo { game.standing.size } else { game.undone.size }
  if count > available {
    before = copy Fs.files
    expect undo.travel("map", direction, count) fails TooFew { direction, available }
    expect Fs.files == before
    return
  }

  for entry in undo.travel("map", direction, count) {
    past = if direction is :undo { game.undo() } else { game.redo() }
    expect describe(entry) == past?.describe()
  }
}

fn forget_oldest(edit game: Game, count: Few) {
  before = copy Fs.files
  if game.forget(count) is some(expected) {
    expect forget.oldest("map", count).kept.map(entry => describe(entry))
      == expected.map(past => past.describe())
  } else {
    expect forget.oldest("map", count) fails CantForget(_)
    expect Fs.files == before
  }

  expect_history(game)
}

fn expect_cells(game: Game) {
  expect printed("map", sketched_area) == game.map.printed(sketched_area)
}

fn expect_history(game: Game) {
  folder = map_folder.open("map")
  turn = turns.begin_reading(folder)
  history = turn.catalog.intact_history(folder)
  expect turn.catalog.strokes == game.strokes and history.standing == game.standing.size
  expect history.kept.map(entry => describe(entry))
    == (game.standing + game.undone.reversed()).map(past => past.describe())
}

test "any game has a plain history's cells after every move" (opening: Sketches, moves: Moves) {
  set_time_limit(120s)
  new_map.create("map")
  var game = Game {}
  for sketch in opening { draw(edit game, sketch.stroke()) }
  for move in moves {
    match move {
      :draw(sketch) => draw(edit game, sketch.stroke())
      :undo(count) => travel(edit game, :undo, count)
      :redo(count) => travel(edit game, :redo, count)
      :forget(count) => forget_oldest(edit game, count)
      :tidy => _ = tidy.tidy("map", min_waste: 1)
    }

    expect_cells(game)
  }

  expect_history(game)
}

test "whatever is undone and then forgotten, the strokes that are left give the right cells" {
  (undone, count) = (each(0..=4), each(1..=4))
  new_map.create("map")
  var game = Game {}

  // Each stroke has a cell of its own in the same patch, so one that's skipped or comes back shows.
  for x in 0..4 { draw(edit game, :line('#', [Point { x, y: 0 }])) }
  if undone > 0 { travel(edit game, :undo, undone) }
  forget_oldest(edit game, count)
  _ = tidy.tidy("map", min_waste: 1)
  expect_cells(game)

  for direction in [Direction.redo, Direction.undo] {
    for _ in 0..4 {
      travel(edit game, direction, 1)
      expect_cells(game)
    }
  }
}

test "a map that's repainted for years stops growing, and keeps its latest 100 strokes" {
  new_map.create("map")
  var game = Game {}, sizes = List<Int>()
  for _ in 0..3 {
    for n in 0..102 {
      draw(edit game, :line("abc"[n % 3], [Point { x: n % 2 - 1, y: 0 }]))
    }

    _ = tidy.tidy("map", min_waste: 1)
    expect_history(game)
    sizes.push(io.list("map").sum(file => if file.name == "catalog" { 0 } else { file.stat.size }))
  }

  expect sizes[1] == sizes[0] and sizes[2] == sizes[0]
  for direction in Direction.all {
    for _ in 0..=25 {
      travel(edit game, direction, 4)
      _ = tidy.tidy("map", min_waste: 1)
      expect_cells(game)
    }
  }
}

test "strokes in the furthest corners are listed and undone" {
  (low, high) = (Int.min_value(), Int.max_value())
  corners = [Point { x: high, y: low }, Point { x: low, y: high }]
  new_map.create("map")
  for corner in corners { _ = store.apply("map", :line('#', [corner])) }
  _ = store.apply("map", :line(' ', corners))
  expect undo.travel("map", :undo, 1).map(entry => describe(entry))
    == ["3 paint {low},{low} {high},{high} 2 2"]
  expect store.apply("map", :line(' ', corners)) == :landed(4, 2, 2)
}
