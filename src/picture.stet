// A copy of one area of the map, to print. Its patches stay packed until their rows come up, so it
// takes about as much memory as they do disk.
import ./grid { Area, PatchId }
import ./patch { Patch }

pub type Picture {
  area: Area,
  packed: Map<Int, Map<Int, List<u8>>>,  // By the patch's y, and then its x.
}

// It's blank until patches are added.
pub fn Picture.new(area: Area) -> Picture { Picture { area, packed: Map() } }

pub fn Picture.add(edit self, id: PatchId, patch: Patch) {
  @packed.get_or_insert(id.y, Map())[id.x] = patch.pack()
}

// Writes a character for each cell, and a newline after each row.
pub fn Picture.print<E>(self, write: fn([u8]) fails E) {
  (columns, rows) = (@area.columns.patches(), @area.rows.patches())
  blank = Patch.blank()
  for y in rows.first..=rows.last {
    band = @unpack_band(y)
    (top, bottom) = @area.rows.offsets_in(y)
    for row in top..=bottom {
      for x in columns.first..=columns.last {
        (left, right) = @area.columns.offsets_in(x)
        patch = band.get(x) else blank
        write(patch.row(row)[left..=right])
      }

      write("\n")
    }
  }
}

fn Picture.unpack_band(self, y: Int) -> Map<Int, Patch> {
  var band = Map<Int, Patch>()
  packed_band = @packed.get(y) else return band
  for x, packed in packed_band {
    band[x] = Patch.unpack(packed) else panic("a patch reads back from its own bytes")
  }

  band
}
