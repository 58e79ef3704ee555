// The regions in which a stroke puts a tile other than blank. They're counted a region at a time,
// and only up to the limit, so a stroke of any size is quick to refuse.
import system
import ./grid { Area, Point, RegionId }
import ./segment { Segment }

pub const max_regions = 4096

pub data TooLarge {}

pub TooLarge is Shown {
  fn text(self) -> LogLine {
    limit = system.unquoted_line(max_regions.with_commas())
    "that stroke is too large: it may paint in at most {limit} regions"
  }
}

pub type Footprint { pub readonly regions: Set<RegionId> }

pub fn Footprint.new() -> Footprint { Footprint { regions: Set() } }

pub fn Footprint.add_area(edit self, area: Area) {
  (columns, rows) = (area.columns.regions(), area.rows.regions())
  for y in rows.first..=rows.last {
    for x in columns.first..=columns.last { @add(RegionId { x, y }) }
  }
}

// A line may go over the same regions thousands of times before it gets to a mistyped point. So
// this starts with what would show one: the points themselves, and then the longest pieces.
pub fn Footprint.add_line(edit self, points: [Point]) {
  for point in points { @add(point.patch().region()) }
  for piece in segment.through(points).sorted_by(other => -other.length()) { @add_segment(piece) }
}

// In its steps across one column or row of regions, a segment drifts by less than a region's side.
// So it's only ever in the region where those steps start, or the one where they end.
fn Footprint.add_segment(edit self, segment: Segment) {
  steps = segment.steps_in(segment.bounds())
  crossed = steps.regions()
  for index in crossed.first..=crossed.last {
    part = steps.part_in(index)
    for at in [part.first, part.last] { @add(segment.cell(at).patch().region()) }
  }
}

fn Footprint.add(edit self, region: RegionId) {
  @regions.add(region)
  if @regions.size > max_regions { fail TooLarge {} }
}
