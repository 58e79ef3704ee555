// The things that a player can do to the map, and the cells that each of them paints.
import ./coat { Coat }
import ./flood { flood }
import ./footprint { Footprint }
import ./grid { Area, PatchId, Point, RegionId, Span }
import ./history { Word }
import ./patch { Patch }
import ./segment
import ./tiles { Tile, blank }

pub type Stroke =
  | line(tile: Tile, through: List<Point>)
  | block(tile: Tile, area: Area)
  | room(wall: Tile, floor: Tile, area: Area)
  | fill(tile: Tile, start: Point)

pub fn Stroke.word(self) -> Word {
  match self {
    :line(_, _) => :paint
    :block(_, _) => :block
    :room(_, _, _) => :room
    :fill(_, _) => :fill
  }
}

// A fill's size depends on the map, so it's left to its coat.
pub fn Stroke.fail_if_too_large(self) { _ = @footprint() }

// Counting stops with TooLarge as soon as there are too many regions.
pub fn Stroke.footprint(self) -> Footprint {
  var footprint = Footprint()
  match self {
    :line(tile, points) => if tile != blank { footprint.add_line(points) }
    :block(tile, area) => if tile != blank { footprint.add_area(area) }
    :room(wall, floor, area) => for (tile, parts) in [(floor, inside(area)), (wall, sides(area))] {
      if tile == blank { continue }
      for part in parts { footprint.add_area(part) }
    }
    :fill(_, _) => {}
  }

  footprint
}

// Its area, if it's a blank block.
pub fn Stroke.erased_block(self) -> Area? {
  if self is :block(tile, area) and tile == blank { area } else { none }
}

// Lost ground is given up only by a blank block that covers all of it.
pub fn Stroke.gives_up(self, ground: Area) -> Bool {
  @erased_block() is some(area) and area.covers(ground)
}

// The stroke's coats, which don't overlap. Only a fill reads the map's cells.
// Everything outside `painted_regions` has to be blank.
pub fn Stroke.coats<E>(
  self,
  painted_regions: [RegionId],
  read_patch: fn(PatchId) -> Patch fails E,
) -> List<Coat> {
  match self {
    :line(tile, points) => [line(tile, points, painted_regions)]
    :block(tile, area) => [blocks(tile, [area], painted_regions)]
    :room(wall, floor, area) => {
      [blocks(floor, inside(area), painted_regions), blocks(wall, sides(area), painted_regions)]
    }
    :fill(tile, start) => [flood(tile, start, painted_regions, read_patch)]
  }
}

// The parts of an area in which a tile could change a cell. An eraser passes over unpainted
// regions, so it costs no more for being much larger than the map.
fn parts_to_cover(tile: Tile, area: Area, painted_regions: [RegionId]) -> List<Area> {
  if tile == blank { painted_regions.filter_map(region => area.part_in(region)) } else { [area] }
}

fn line(tile: Tile, points: [Point], painted_regions: [RegionId]) -> Coat {
  var coat = Coat(tile)
  for piece in segment.through(points) {
    coat.add_segment(piece, parts_to_cover(tile, piece.bounds(), painted_regions))
  }

  coat
}

fn blocks(tile: Tile, areas: [Area], painted_regions: [RegionId]) -> Coat {
  var coat = Coat(tile)
  for area in areas {
    for part in parts_to_cover(tile, area, painted_regions) { coat.add_area(part) }
  }

  coat
}

// A room's floor, if it's large enough to have one.
fn inside(room: Area) -> List<Area> {
  columns = room.columns.inside() else return []
  rows = room.rows.inside() else return []
  [Area { columns, rows }]
}

// A room's walls.
fn sides(room: Area) -> List<Area> {
  Area { columns, rows } = room
  [
    Area { columns, rows: Span.between(rows.first, rows.first) },
    Area { columns, rows: Span.between(rows.last, rows.last) },
    Area { columns: Span.between(columns.first, columns.first), rows },
    Area { columns: Span.between(columns.last, columns.last), rows },
  ]
}
