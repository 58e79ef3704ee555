// Copies of a map that share its files, as `cp -al` makes them.
import file_details
import io
import system { FakeDisk }
import ./forget
import ./grid { Area, Point }
import ./helpers { at, link_copy, printed, snapshot }
import ./history { CantForget, Direction, TooFew }
import ./model { Game, Ink }
import ./new_map
import ./region
import ./store
import ./stroke { Stroke }
import ./tidy
import ./undo

with Fs, Disk, FileInfo, FileControl = FakeDisk.new()

test "painting a map leaves its hard-linked backup as it was" {
  room = Area.between(at(0, 0), at(9, 4))
  new_map.create("a")
  _ = store.apply("a", :room('#', '.', room))
  plain_room = printed("a", room)
  link_copy("a", "b")

  expect store.apply("a", :line('x', [at(1, 1)])) == :landed(2, 1, 1)
  expect store.apply("a", :line('y', [at(2, 2)])) == :landed(3, 1, 1)
  expect store.apply("a", :line('z', [at(3, 2)])) == :landed(4, 1, 1)
  expect printed("a", room).lines()
    == ["##########", "#x.......#", "#.yz.....#", "#........#", "##########"]
  expect printed("b", room) == plain_room
}

// A row of eight cells, half of which are in each of two regions.
type Column = Int where -4 <= it < 4
const row = Area.between(Point { x: -4, y: 0 }, Point { x: 3, y: 0 })

// Erasing a half of the row leaves its region's file behind, and a copy may still be using that.
type Step =
  | paint(Ink, Column, Column)
  | erase_half(Column)
  | travel(Direction)
  | forget
  | tidy
  | back_up

type Steps = List<(u8, Step)> where it.size <= 12

fn Step.stroke(self) -> Stroke? {
  match self {
    :paint(ink, from, to) => :line(ink.tile, [at(from, 0), at(to, 0)])
    :erase_half(x) => :line(' ', if x < 0 { [at(-4, 0), at(-1, 0)] } else { [at(0, 0), at(3, 0)] })
    :travel(_) | :forget | :tidy | :back_up => none
  }
}

fn map_folder(number: Int) -> Path { system.any_path("map{number}") }

test "whatever is done to one map, its linked copies keep every byte" (steps: Steps) {
  floor = Stroke.block('.', row)
  var maps: List<Game> = [Game {}]
  expect maps[0].apply(floor)
  new_map.create(map_folder(0))
  _ = store.apply(map_folder(0), floor)

  for (choice, step) in [(u8(0), Step.back_up)] + steps {
    chosen = Int(choice) % maps.size
    before = List.filled_by(maps.size, n => snapshot(map_folder(n)))
    if step.stroke() is some(stroke) {
      expect maps[chosen].apply(stroke)
      _ = store.apply(map_folder(chosen), stroke)
    } else if step is :travel(direction) {
      past = if direction is :undo { maps[chosen].undo() } else { maps[chosen].redo() }
      strokes = undo.travel(map_folder(chosen), direction, 1) catch TooFew(_) { [] }
      expect strokes.first()?.number == past?.number
    } else if step is :forget {
      strokes = (forget.oldest(map_folder(chosen), 1).kept) catch CantForget(_) { [] }
      expect strokes.first()?.number == maps[chosen].forget(1)?.first()?.number
    } else if step is :tidy {
      _ = tidy.tidy(map_folder(chosen), min_waste: 1)
    } else {
      link_copy(map_folder(chosen), map_folder(maps.size))
      maps.push(maps[chosen])
    }

    for n, files in before { expect n == chosen or snapshot(map_folder(n)) == files }
    for n, plain in maps { expect printed(map_folder(n), row) == plain.map.printed(row) }
  }
}

// Paints two patches of one region, and backs the map up.
fn link_two_patches() {
  new_map.create("a")
  _ = store.apply("a", :line('#', [at(31, 0), at(32, 0)]))
  link_copy("a", "b")
}

test "a linked region is copied once, with its permissions, and the other regions aren't" {
  link_two_patches()
  _ = store.apply("a", :line('#', [at(-1, 0)]))
  file_details.chown("a/region.0.0.0", 7, 8)
  file_details.chmod("a/region.0.0.0", 0o660)

  for tile in "xyz".bytes { _ = store.apply("a", :line(tile, [at(-1, 0), at(0, 0)])) }
  expect io.list_names("a").filter(name => not name.starts_with("stroke."))
    == ["catalog", "region.-1.0.0", "region.0.0.0", "region.0.0.1"]
  copied = try file_details.metadata("a/region.0.0.1", follow: true)
  expect (copied.mode, copied.user, copied.group) == (0o660, 7, 8)
}

test "a linked region that's write-protected can't be painted" {
  link_two_patches()
  file_details.chmod("a/region.0.0.0", 0o444)
  expect store.apply("a", :line('x', [at(0, 0)])) fails io.Error { reason: :denied, .. }
  expect snapshot("a") == snapshot("b")
}

test "the copy passes over a leftover that's in its way, which may be linked too" {
  link_two_patches()
  io.save("b/region.0.0.1", "left over")
  file_details.make_hard_link("b/region.0.0.1", "a/region.0.0.1")
  backup = snapshot("b")
  expect store.apply("a", :line('x', [at(30, 0)])) == :landed(2, 1, 1)
  expect printed("a", Area.between(at(30, 0), at(32, 0))) == "x##\n" and snapshot("b") == backup
}

test "a damaged patch doesn't stop a stroke beside it, and is still damaged in the copy" {
  link_two_patches()
  io.open_to_write("a/region.0.0.0").write_at(0, "?")
  expect store.apply("a", :line('x', [at(33, 0)])) == :landed(2, 1, 1)
  expect printed("a", Area.between(at(32, 0), at(33, 0))) == "#x\n"
  expect printed("a", Area.between(at(31, 0), at(31, 0))) fails region.Damaged { .. }
}
