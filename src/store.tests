import io
import system { FakeDisk }
import ./flood { NotEnclosed }
import ./grid { Point }
import ./helpers { at, printed }
import ./model { Model, Sketches, Spot, reach, sketched_area }
import ./new_map

with Fs, Disk, FileInfo, FileControl = FakeDisk.new()

test "any area of the saved map prints as a plain map's does" (
  sketches: Sketches,
  a: Spot,
  b: Spot,
) {
  new_map.create("map")
  var plain = Model {}
  for sketch in sketches {
    before = copy plain
    if plain.apply(sketch.stroke()) {
      expect (apply("map", sketch.stroke()) is :unchanged) == (plain == before)
    } else {
      expect apply("map", sketch.stroke()) fails NotEnclosed { .. }
    }
  }

  for area in [sketched_area, model.area(a, b)] {
    expect printed("map", area) == plain.printed(area)
  }
}

// Checks that on a full sketched area, `stroke` erases what the much smaller `like` does on a plain
// map. A stroke whose work grows with the bare ground that it crosses would never finish.
fn check_erasing(stroke: Stroke, like: Stroke) {
  ground = Stroke.block('.', sketched_area)
  var plain = Model {}
  expect plain.apply(ground) and plain.apply(like)

  new_map.create("map")
  _ = apply("map", ground)
  _ = apply("map", stroke)
  expect printed("map", sketched_area) == plain.printed(sketched_area)
}

fn just_outside(point: Point) -> Point {
  at(point.x.clamp(-reach - 1, reach + 1), point.y.clamp(-reach - 1, reach + 1))
}

test "a blank block or room of any size erases the paint under it" (a: Point, b: Point) {
  area = Area.between(a, b)
  check_erasing(
    each(Stroke.block(' ', area), Stroke.room(' ', ' ', area)),
    like: :block(' ', Area.between(just_outside(a), just_outside(b))),
  )
}

// Enough strides to leave the sketched area, and few enough to stay within an Int.
type Strides = Int where 2 * reach <= it <= 1 << 55

test "a blank line of any length erases the paint under it" (
  through: Spot,
  stride: (i8, i8),
  back: Strides,
  on: Strides,
) {
  ends = [-back, on, -2 * reach, 2 * reach].map(
    count => at(through.x + count * stride.0, through.y + count * stride.1)
  )
  check_erasing(:line(' ', copy ends[..2]), like: :line(' ', copy ends[2..]))
}

test "a blank line from one furthest corner to another erases both, and the middle" {
  (low, high) = (Int.min_value(), Int.max_value())
  points = each([at(low, low), at(0, 0), at(high, high)], [at(high, low), at(0, -1), at(low, high)])
  new_map.create("map")
  for point in points { _ = apply("map", :line('#', [point])) }
  expect apply("map", :line(' ', [points[0], points[2]])) == :landed(4, 3, 3)
}

test "a stroke rewrites only the patches in which a cell changed" {
  new_map.create("map")
  floor = Stroke.block('.', Area.between(at(-40, -40), at(40, 40)))
  expect apply("map", floor) == :landed(1, 16, 4)
  expect apply("map", :line('#', [at(5, 5)])) == :landed(2, 1, 1)

  before = copy Fs.files
  expect apply("map", floor) == :landed(3, 1, 1)
  changed = Fs.files.keys().filter(name => before.get(name) != Fs.files[name])
  expect changed.sorted() == ["map/catalog", "map/region.0.0.0", "map/stroke.3"]

  after = copy Fs.files
  expect apply("map", floor) == :unchanged
  expect Fs.files == after
}

test "the furthest corners of the map are saved and printed" {
  (x, y) = (each(Int.min_value(), Int.max_value() - 2), each(Int.min_value(), Int.max_value() - 2))
  area = Area.between(at(x, y), at(x + 2, y + 2))
  new_map.create("map")
  expect apply("map", :room('#', '.', area)) == :landed(1, 1, 1)
  expect printed("map", area) == "###\n#.#\n###\n"
}

test "a power cut is safe after a run that was killed between its rename and its sync" {
  (ends, area) = ([at(-1, 0), at(0, 0)], Area.between(at(-1, 0), at(0, 0)))
  new_map.create("map")
  _ = apply("map", :line('1', ends))
  first_catalog = io.read("map/catalog")
  _ = apply("map", :line('2', ends))

  // Commit the second stroke over again, without the last sync.
  io.copy_file("map/catalog", "map/draft")
  io.save("map/catalog", first_catalog)
  io.rename("map/draft", "map/catalog", durable: false)

  // This stroke takes the space that the first one had.
  Disk.power_loss_after = each(0..12)
  _ = apply("map", :line('3', ends)) catch _ {}
  Disk.restart(each(0..8))
  expect printed("map", area) is "11\n" | "22\n" | "33\n"
}

test "a stroke that's tried again after a failed sync survives a power cut" {
  area = Area.between(at(0, 0), at(511, 511))
  new_map.create("map")
  _ = apply("map", :line('#', [at(0, 0)]))

  Disk.syncs_before_failure = 1  // The folder's sync works, and the region's fails.
  expect apply("map", :block('.', area)) fails io.Error { .. }
  Disk.syncs_before_failure = none
  expect apply("map", :block('.', area)) == :landed(2, 256, 1)

  Disk.restart(0)
  expect printed("map", area).count(".") == 512 * 512
}
