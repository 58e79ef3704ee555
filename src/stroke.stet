// The things that a player can do to the map, and the cells that each of them paints.
import ./coat { Coat }
import ./flood { flood }
import ./grid { Area, PatchId, Point, RegionId, Span }
import ./patch { Patch }
import ./tiles { Tile }

pub type Stroke =
  | line(tile: Tile, through: List<Point>)
  | block(tile: Tile, area: Area)
  | room(wall: Tile, floor: Tile, area: Area)
  | fill(tile: Tile, start: Point)

// The stroke's coats, in the order that they go on. Only a fill looks at the map.
pub fn Stroke.coats<E>(
  self,
  painted_regions: [RegionId],
  read_patch: fn(PatchId) -> Patch fails E,
) -> List<Coat> {
  match self {
    :line(tile, points) => [line(tile, points)]
    :block(tile, area) => [block(tile, area)]
    :room(wall, floor, area) => [block(floor, area), outline(wall, area)]
    :fill(tile, start) => [flood(tile, start, painted_regions, read_patch)]
  }
}

fn line(tile: Tile, points: [Point]) -> Coat {
  var coat = Coat(tile)
  for at, from in points { coat.add_line(from, points.get(at + 1) else from) }
  coat
}

fn block(tile: Tile, area: Area) -> Coat {
  var coat = Coat(tile)
  coat.add_area(area)
  coat
}

fn outline(tile: Tile, area: Area) -> Coat {
  var coat = Coat(tile)
  for y in [area.rows.first, area.rows.last] {
    coat.add_area(Area { ..area, rows: Span.between(y, y) })
  }

  for x in [area.columns.first, area.columns.last] {
    coat.add_area(Area { ..area, columns: Span.between(x, x) })
  }

  coat
}
