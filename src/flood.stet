// Flood fill. It spreads through a patch a row of bits at a time, and reads each patch only once.
import ./coat { Coat }
import ./footprint { max_regions }
import ./grid { Offset, PatchId, Point, RegionId, Span, offset, patch_side }
import ./patch { Mask, Patch, no_cells }
import ./tiles { Tile, blank }

const far_edge = patch_side - 1

// The ground at `start` is joined to the endless blank around the map.
pub data NotEnclosed { start: Point }

pub NotEnclosed is Shown {
  fn text(self) -> LogLine {
    "{@start.x},{@start.y} isn't enclosed, so the fill would never end"
  }
}

// Covers the cells that can be reached from `start` by steps up, down, left and right over the tile
// that it holds. Everything outside `painted_regions` has to be blank.
pub fn flood<E>(
  tile: Tile,
  start: Point,
  painted_regions: [RegionId],
  read_patch: fn(PatchId) -> Patch fails E,
) -> Coat {
  var coat = Coat(tile)
  target = read_patch(start.patch()).tile_at(offset(start.x), offset(start.y))

  // Filling a tile with itself changes nothing, but on a large map it may still be too large.
  if target == tile and (tile == blank or painted_regions.size <= max_regions) { return coat }

  horizon = Horizon.around(painted_regions)
  var unreached_by_patch = Map<PatchId, Mask>()
  var pending: List<(PatchId, Seeds)> = [
    (start.patch(), :row(offset(start.y), u32(1) << offset(start.x))),
  ]
  while pending.pop() is some((id, seeds)) {
    if not unreached_by_patch.has(id) {
      unreached_by_patch[id] = read_patch(id).cells_holding(target)
    }

    edit unreached = unreached_by_patch[id]
    reached = spread(seeds.within(unreached), unreached)
    if reached == no_cells { continue }
    if horizon.is_open(id.region()) { fail NotEnclosed { start } }

    for y, bits in reached { unreached[y] &= ~bits }
    coat.add_cells(id, reached)
    for spill in spills(id, reached) {
      if spill.1 is not :row(_, 0) | :column(_, 0) { pending.push(spill) }
    }
  }

  coat
}

// Some cells of one row or column of a patch, where the flood comes in.
type Seeds = row(y: Offset, bits: u32) | column(x: Offset, bits: u32)

fn Seeds.within(self, open: Mask) -> Mask {
  var mask = no_cells
  match self {
    :row(y, bits) => mask[y] = bits & open[y]
    :column(x, bits) => for y in 0..patch_side { mask[y] = (((bits >> y) & 1) << x) & open[y] }
  }

  mask
}

// Where the cells on a patch's four edges lead.
fn spills(id: PatchId, reached: Mask) -> [(PatchId, Seeds); 4] {
  [
    (PatchId { ..id, y: id.y - 1 }, :row(far_edge, reached[0])),
    (PatchId { ..id, y: id.y + 1 }, :row(0, reached[far_edge])),
    (PatchId { ..id, x: id.x - 1 }, :column(far_edge, column_bits(reached, 0))),
    (PatchId { ..id, x: id.x + 1 }, :column(0, column_bits(reached, far_edge))),
  ]
}

fn column_bits(mask: Mask, x: Offset) -> u32 {
  var bits: u32 = 0
  for y, word in mask { bits |= ((word >> x) & 1) << y }
  bits
}

// The cells of `open` that are joined to the seeds.
fn spread(seeds: Mask, open: Mask) -> Mask {
  var reached = seeds, before = no_cells
  while reached != before {
    before = reached
    var above: u32 = 0, below: u32 = 0
    for y in 0..patch_side {
      above = spread_in_row(reached[y] | above, open[y])
      reached[y] = above
    }

    for y in reverse 0..patch_side {
      below = spread_in_row(reached[y] | below, open[y])
      reached[y] = below
    }
  }

  reached
}

// The runs of bits in `open` that have a seed in them.
fn spread_in_row(seeds: u32, open: u32) -> u32 {
  leftward = spread_right(seeds.reverse_bits(), open.reverse_bits()).reverse_bits()
  leftward | spread_right(seeds, open)
}

// Adding a seed to its run of ones carries to the end of the run, and flips each bit on the way.
fn spread_right(seeds: u32, open: u32) -> u32 {
  planted = seeds & open
  (((open +% planted) ^ open) | planted) & open
}

// How far the painted regions stretch along each row and each column of regions. This tells that a
// flood has escaped much sooner than a box around them would, since two may be very far apart.
type Horizon { by_row: Map<Int, Span>, by_column: Map<Int, Span> }

fn Horizon.around(regions: [RegionId]) -> Horizon {
  var horizon = Horizon { by_row: Map(), by_column: Map() }
  for region in regions {
    stretch(edit horizon.by_row, region.y, region.x)
    stretch(edit horizon.by_column, region.x, region.y)
  }

  horizon
}

fn stretch(edit spans: Map<Int, Span>, key: Int, to: Int) {
  edit span = spans.get_or_insert(key, Span.between(to, to))
  span = Span { first: min(span.first, to), last: max(span.last, to) }
}

// Whether a straight line of unpainted regions runs from this one without end.
fn Horizon.is_open(self, region: RegionId) -> Bool {
  across = @by_row.get(region.y) else return true
  down = @by_column.get(region.x) else return true
  not (across.has(region.x) and down.has(region.y))
}
