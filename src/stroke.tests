import random
import ./flood { NotEnclosed }
import ./footprint { TooLarge }
import ./helpers { at }
import ./model { Model, Sketches }

// A map in memory.
data Sheet { patches: Map<PatchId, Patch> = Map() }

fn Sheet.apply(edit self, stroke: Stroke) {
  regions = @patches.map((id, _) => id.region())
  coats = stroke.coats(regions, id => @patches.get(id) else Patch.blank())
  for coat in coats {
    for region, masks in coat.masks {
      for slot, mask in masks {
        @patches.get_or_insert(region.patch(slot), Patch.blank()).paint(mask, coat.tile)
      }
    }
  }
}

fn Sheet.as_model(self) -> Model {
  var model = Model {}
  for id, patch in @patches {
    for y in 0..32 {
      for x in 0..32 {
        model.set(at(id.x * 32 + x, id.y * 32 + y), patch.tile_at(x, y))
      }
    }
  }

  model
}

fn check_against_model(strokes: [Stroke]) {
  var sheet = Sheet {}, model = Model {}
  for stroke in strokes {
    if model.apply(stroke) {
      sheet.apply(stroke)
    } else {
      expect sheet.apply(stroke) fails NotEnclosed { .. }
    }

    expect sheet.as_model() == model
  }
}

test "strokes paint the cells that a plain map does" (sketches: Sketches) {
  check_against_model(sketches.map(sketch => sketch.stroke()))
}

test "a room with blank walls is only its floor" {
  check_against_model([:room(' ', '.', Area.between(at(0, 0), at(each(0..4), each(0..4))))])
}

test "a line that's erased from its other end leaves nothing" (x: i8, y: i8) {
  var sheet = Sheet {}
  sheet.apply(:line('#', [at(0, 0), at(x, y)]))
  sheet.apply(:line(' ', [at(x, y), at(0, 0)]))
  expect sheet.as_model().cells.is_empty()
}

test "strokes reach the last cells that a number can name" {
  first = each(Int.min_value(), Int.max_value() - 40)
  (a, b) = (at(first, first), at(first + 40, first + 40))
  check_against_model([:room('#', '.', Area.between(a, b)), :line('+', [b, a]), :line('o', [a])])
}

test "a fill follows a winding cave as a plain one does" (seed: u32) {
  var rng = random.new(seed), sheet = Sheet {}
  sheet.apply(:room('#', ' ', Area.between(at(-40, -40), at(40, 40))))
  for _ in 0..3000 {
    sheet.apply(:line('#', [at(rng.below(80) - 40, rng.below(80) - 40)]))
  }

  var model = sheet.as_model()
  for tile in "abcd".bytes {
    stroke = Stroke.fill(tile, at(rng.below(80) - 40, rng.below(80) - 40))
    sheet.apply(stroke)
    expect model.apply(stroke) and sheet.as_model() == model
  }
}

test "a slanted wall holds a fill, and a gap of one cell lets it out" {
  var sheet = Sheet {}
  sheet.apply(:line('#', [at(0, -40), at(40, 0), at(0, 40), at(-40, 0), at(0, -40)]))
  sheet.apply(:fill('~', at(0, 0)))
  expect sheet.as_model().cells.count((_, tile) => tile == '~') == 39 * 39 + 40 * 40

  sheet.apply(:fill(' ', at(0, 0)))
  sheet.apply(:line(' ', [at(20, 20)]))
  expect sheet.apply(:fill('~', at(0, 0))) fails NotEnclosed { .. }
}

test "a fill crosses a whole unpainted region, if walls are around it" {
  var sheet = Sheet {}
  sheet.apply(:line('#', [at(-1, -1), at(512, -1), at(512, 512), at(-1, 512), at(-1, -1)]))
  sheet.apply(:fill('~', at(200, 200)))
  expect sheet.as_model().cells.count((_, tile) => tile == '~') == 512 * 512
}

test "an open fill is refused at once, though there's paint far away on every side" {
  far = 1_000_000_000_000
  var sheet = Sheet {}
  for point in [at(far, 0), at(-far, 0), at(0, far), at(0, -far)] {
    sheet.apply(:line('#', [point]))
  }

  expect sheet.apply(:fill('~', at(0, 0))) fails NotEnclosed { .. }
}

test "a fill stops at the last cells that a number can name" {
  first = each(Int.min_value(), Int.max_value() - 2)
  var sheet = Sheet {}
  sheet.apply(:block('.', Area.between(at(first, first), at(first + 2, first + 2))))
  sheet.apply(:fill('~', at(first, first)))
  expect sheet.as_model().cells.values() == "~~~~~~~~~".bytes
}

// How many regions a fill covers, if it starts on a stripe of dots that's this many regions long.
fn regions_filled(tile: Tile, length: Int) -> Int {
  var dotted = Patch.blank()
  dotted.paint([u32.max_value(); 32], '.')
  painted = List.filled_by(length, x => RegionId { x, y: 0 })
  coats = Stroke.fill(tile, at(0, 0)).coats(painted, id => {
    if id.y == 0 and 0 <= id.x < length * 16 { copy dotted } else { Patch.blank() }
  })

  coats[0].masks.size
}

test "a fill may paint in 4,096 regions, and erase in more" {
  expect regions_filled('~', 4096) == 4096 and regions_filled(' ', 4097) == 4097
}

test "a fill of more regions is refused, even if they already hold its tile" {
  expect regions_filled(each('~', '.'), 4097) fails TooLarge {}
}
