// Who may use a map's files: write-protection, other groups, and what tidying keeps of them.
import file_details
import io
import system { FakeDisk }
import ./grid { Area, Point }
import ./helpers { at, link_copy, paint_regions, printed, tidied_columns }
import ./history { Direction }
import ./map_folder
import ./model { Game, Ink }
import ./new_map
import ./store
import ./stroke { Stroke }
import ./tidy
import ./turns
import ./undo

with Fs, Disk, FileInfo, FileControl = FakeDisk.new()

const room = Area.between(Point { x: 0, y: 0 }, Point { x: 4, y: 2 })

fn stamp_room() {
  new_map.create("map")
  _ = store.apply("map", :room('#', '.', room))
}

test "a write-protected room can't be painted, erased or undone" {
  stamp_room()
  file_details.chmod("map/region.0.0.0", 0o444)
  before = copy Fs.files
  expect store.apply("map", :line('x', [at(1, 1)])) fails io.Error { reason: :denied, .. }
  expect store.apply("map", :block(' ', Area.between(at(0, 0), at(9, 9)))) fails io.Error {
    path: "map/region.0.0.0",
    reason: :denied,
    ..,
  }

  expect undo.travel("map", :undo, 1) fails io.Error {
    path: "map/region.0.0.0",
    reason: :denied,
    ..,
  }

  _ = tidy.tidy("map", min_waste: 1)
  expect Fs.files == before and printed("map", room) == "#####\n#...#\n#####\n"
}

test "lost ground in a write-protected file isn't given up" {
  stamp_room()
  file = io.open_to_write("map/region.0.0.0")
  if each(true, false) { file.resize(1) } else { file.write_at(0, "?") }
  file_details.chmod("map/region.0.0.0", 0o444)
  expect store.apply("map", :block(' ', Area.between(at(0, 0), at(511, 511)))) fails io.Error {
    reason: :denied,
    ..,
  }
}

// This user isn't root, and is in just the one group.
fn become_player() {
  file_details.chown(".", 1000, 1000)
  (Fs.user, Fs.group) = (1000, 1000)
}

// Root gives the file to another group.
fn share(name: Str, mode: Int) {
  user = replace(edit Fs.user, 0)
  file_details.chown("map/{name}", none, 77)
  file_details.chmod("map/{name}", mode)
  Fs.user = user
}

fn access_to(name: Str) -> (Int, Int)? {
  file = try file_details.metadata("map/{name}", follow: false)
  (file.mode, file.group)
}

test "a region isn't copied by someone who can't keep its group" {
  become_player()
  stamp_room()
  _ = store.apply("map", :line('x', [at(1, 1)]))
  share("region.0.0.0", 0o660)
  before = copy Fs.files
  if each(true, false) {
    expect tidy.tidy("map", min_waste: 1) fails CantKeepAccess { file: "map/region.0.0.0" }
  } else {
    link_copy("map", "backup")
    expect store.apply("map", :line('y', [at(1, 1)])) fails CantKeepAccess {
      file: "map/region.0.0.0",
    }
  }

  expect region_files() == ["region.0.0.0"] and access_to("region.0.0.0") == (0o660, 77)
  expect before.all((name, saved) => io.read(system.any_path(name)) == saved)
}

// A row of four cells, half of which are in each of two regions.
type Column = Int where -2 <= it < 2
const row = Area.between(Point { x: -2, y: 0 }, Point { x: 1, y: 0 })

fn half(x: Int) -> Area { Area.between(at(2 * x, 0), at(2 * x + 1, 0)) }

type Step =
  | paint(Ink, Column, Column)
  | erase_half(is_west: Bool)
  | travel(Direction)
  | tidy
  | back_up
  | protect(file: u8)
  | share(file: u8, others_mode: OthersMode)

type OthersMode = Int where 0 <= it <= 0o77

type Steps = List<Step> where it.size <= 10

// Leftovers too.
fn region_files() -> List<Text> {
  io.list_names("map").filter(name => name.starts_with("region."))
}

fn live_file(x: Int) -> Text? {
  turn = turns.begin_reading(map_folder.open("map"))
  head = try turn.catalog.regions.get(grid.RegionId { x, y: 0 })
  "region.{x}.0.{head.generation}"
}

fn is_protected(name: Str) -> Bool { access_to(name)?.0 == 0o444 }

// Its group matters only to a copy, which a stroke makes if it has a second name.
fn is_out_of_reach(name: Str) -> Bool {
  file = file_details.metadata("map/{name}", follow: false) else return false
  is_protected(name) or (file.group != Fs.group and file.links > 1)
}

fn live_access() -> List<(Int, Int)?> {
  [-1, 0].map(x => if live_file(x) is some(name) { access_to(name) } else { none })
}

// Checks a change that would take the map from `game` to `wanted`. Returns whether it landed.
fn lands<E: Shown>(game: Game, wanted: Game, change: fn() fails E) -> Bool {
  changed = [-1, 0].filter(x => game.map.printed(half(x)) != wanted.map.printed(half(x)))
  must_stop = changed.any(x => live_file(x) is some(name) and is_protected(name))
  may_stop = changed.any(x => {
    region_files().any(name => name.starts_with("region.{x}.") and is_out_of_reach(name))
  })

  change() catch e {
    expect may_stop and "{e}".contains("access is denied")
    return false
  }

  expect not must_stop
  true
}

fn draw(edit game: Game, stroke: Stroke) {
  var wanted = copy game
  expect wanted.apply(stroke)
  if not lands(game, wanted, () => { _ = store.apply("map", stroke) }) { return }
  if wanted.strokes > game.strokes {
    _ = undo.travel("map", :undo, 1)
    expect printed("map", row) == game.map.printed(row)
    _ = undo.travel("map", :redo, 1)
  }

  game = wanted
}

fn travel(edit game: Game, direction: Direction) {
  var wanted = copy game
  past = if direction is :undo { wanted.undo() } else { wanted.redo() }
  if past is none { return }
  if lands(game, wanted, () => { _ = undo.travel("map", direction, 1) }) { game = wanted }
}

fn try_tidying() {
  may_stop = live_access()
    .any(access => access is some((mode, group)) and (mode == 0o444 or group != Fs.group))
  _ = tidy.tidy("map", min_waste: 1) catch e {
    expect may_stop and "{e}".contains("access is denied")
    return
  }
}

fn chosen_file(choice: u8) -> Text? {
  names = region_files()
  if names.is_empty() { none } else { names[Int(choice) % names.size] }
}

fn play(steps: [Step]) {
  become_player()
  new_map.create("map")
  var game = Game {}
  for tile in "#.".bytes { draw(edit game, :block(tile, row)) }  // So both regions have waste.
  for number, step in steps {
    access = live_access()
    match step {
      :paint(ink, from, to) => draw(edit game, :line(ink.tile, [at(from, 0), at(to, 0)]))
      :erase_half(is_west) => draw(edit game, :block(' ', half(if is_west { -1 } else { 0 })))
      :travel(direction) => travel(edit game, direction)
      :tidy => try_tidying()
      :back_up => link_copy("map", "backup{number}")
      :protect(choice) => if chosen_file(choice) is some(name) {
        file_details.chmod("map/{name}", 0o444)
      }
      :share(choice, mode) => if chosen_file(choice) is some(name) { share(name, 0o600 + mode) }
    }

    for x, now in live_access() {
      expect step is :protect(_) | :share(_, _)
        or access[x] is none
        or now is none
        or now == access[x]
    }

    expect printed("map", row) == game.map.printed(row)
  }
}

test "protected cells and each region's access stay, and a stroke that lands can be undone" (
  steps: Steps,
) {
  play(steps)
}

test "an eraser doesn't land if a protected leftover would stop its undo" {
  play([:back_up, :paint(:wall, 0, 0), :protect(1), :erase_half(false)])
}

test "an eraser doesn't land if its undo would need a copy that can't keep the group" {
  play([:share(1, 0o60), :back_up, :erase_half(false)])
}

test "a private region is still private after it's tidied" {
  paint_regions([10])
  file_details.chmod("map/region.0.0.0", 0o600)
  _ = tidy.tidy("map", min_waste: 1)
  expect file_details.metadata("map/region.0.0.1", follow: true)?.mode == 0o600
}

test "tidying stops at a region that's write-protected" {
  paint_regions([10, 20])
  file_details.chmod("map/region.0.0.0", 0o444)
  expect tidy.tidy("map", min_waste: 1) fails io.Error {
    path: "map/region.0.0.0",
    reason: :denied,
    ..,
  }

  expect tidied_columns() == [1] and not io.exists("map/region.0.0.1")
}

// Who may use a file. Its owner can always read and write it.
data Access { shared_mode: SharedMode, user: u16, group: u16 }
type SharedMode = Int where 0 <= it <= 0o77

fn Access.give_to(self, path: Path) {
  file_details.chown(path, Int(@user), Int(@group))
  file_details.chmod(path, 0o600 + @shared_mode)
  io.sync(path)
}

fn Access.is_that_of(self, path: Path) -> Bool {
  file = file_details.metadata(path, follow: true) else return false
  file.mode == 0o600 + @shared_mode and file.user == @user and file.group == @group
}

// Linux has this file, and std reads it to tell whether the id 65534 is a real one.
fn add_uid_map() {
  Fs.write_file("/proc/self/uid_map", "         0          0 4294967295\n")
}

test "no stroke or tidying changes who may use a file, even if the power fails" (
  of_catalog: Access,
  of_regions: [Access; 2],
  changes: u8,
) {
  add_uid_map()
  paint_regions([10, 20])
  of_catalog.give_to("map/catalog")
  for x, access in of_regions { access.give_to("map/region.{x}.0.0") }

  Disk.power_loss_after = Int(changes)
  for tile in "ab".bytes {
    _ = store.apply("map", :line(tile, [Point { x: 511, y: 0 }, Point { x: 512, y: 0 }])) catch _ {}
    _ = tidy.tidy("map", min_waste: 1) catch _ {}
  }

  Disk.restart(Int(changes))
  expect of_catalog.is_that_of("map/catalog")
  turn = turns.begin_reading(map_folder.open("map"))
  for id, head in turn.catalog.regions {
    expect of_regions[id.x].is_that_of("map/region.{id.x}.0.{head.generation}")
  }
}

test "a region that belongs to nobody and nogroup still does after it's tidied" {
  add_uid_map()
  access = Access { shared_mode: 0o60, user: 65534, group: 65534 }
  paint_regions([10])
  access.give_to("map/region.0.0.0")
  _ = tidy.tidy("map", min_waste: 1)
  expect access.is_that_of("map/region.0.0.1")
}
