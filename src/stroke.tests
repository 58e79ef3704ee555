import ./grid { PatchId }
import ./model { Model, Sketch }
import ./patch { Patch }

// A map in memory.
data Sheet { patches: Map<PatchId, Patch> = Map() }

fn Sheet.apply(edit self, stroke: Stroke) {
  for coat in stroke.coats() {
    for region, masks in coat.masks {
      for slot, mask in masks {
        @patches.get_or_insert(region.patch(slot), Patch.blank()).paint(mask, coat.tile)
      }
    }
  }
}

fn Sheet.as_model(self) -> Model {
  var model = Model {}
  for id, patch in @patches {
    for y in 0..32 {
      for x in 0..32 {
        model.set(at(id.x * 32 + x, id.y * 32 + y), patch.tile_at(x, y))
      }
    }
  }

  model
}

fn at(x: Int, y: Int) -> Point { Point { x, y } }

fn check_against_model(strokes: [Stroke]) {
  var sheet = Sheet {}, model = Model {}
  for stroke in strokes {
    sheet.apply(stroke)
    model.apply(stroke)
    expect sheet.as_model() == model
  }
}

type Sketches = List<Sketch> where it.size <= 8

test "strokes paint the cells that a plain map does" (sketches: Sketches) {
  check_against_model(sketches.map(sketch => sketch.stroke()))
}

test "a line that's erased from its other end leaves nothing" (x: i8, y: i8) {
  var sheet = Sheet {}
  sheet.apply(:line('#', [at(0, 0), at(x, y)]))
  sheet.apply(:line(' ', [at(x, y), at(0, 0)]))
  expect sheet.as_model().cells.is_empty()
}

test "strokes reach the last cells that a number can name" {
  first = each(Int.min_value(), Int.max_value() - 40)
  (a, b) = (at(first, first), at(first + 40, first + 40))
  check_against_model([:room('#', '.', Area.between(a, b)), :line('+', [b, a]), :line('o', [a])])
}
