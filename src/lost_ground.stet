// How a stroke gets past lost ground. A blank block gives up any that it covers. That can't be
// undone, so the same stroke may not also change paint that can still be read.
import io
import ./catalog { Catalog }
import ./coat { Coat }
import ./grid { Area, Point, RegionId, Slot }
import ./patch { Patch }
import ./region { Damaged, Region }
import ./stroke { Stroke }

// What a stroke has met so far, on one pass over its ground.
pub type Stakes {
  pub readonly stroke: read Stroke,
  pub readonly first_loss: Damaged?,
  pub readonly changes_readable_paint: Bool,
}

pub fn Stakes.new(stroke: Stroke) -> Stakes {
  Stakes { stroke, first_loss: none, changes_readable_paint: false }
}

// Returns none if the region is lost and the stroke gives it up.
pub fn Stakes.open_region(
  edit self,
  folder: io.Folder,
  committed: Catalog,
  id: RegionId,
) -> Region? {
  from folder
  claim if succeeds and result is none {
    every cell: Point {
      cell.patch().region() != id or erases((old self).stroke, cell)
    }
  }

  catalog.open_region(folder, committed, id) catch Damaged(damage) {
    @give_up(id.area(), damage)
    return none
  }
}

// Returns none if the patch is lost and the stroke gives it up.
pub fn Stakes.read_patch(edit self, region: Region, slot: Slot) -> Patch? {
  region.patch(slot) catch Damaged(damage) {
    @give_up(region.id.patch(slot).area(), damage)
    return none
  }
}

fn Stakes.give_up(edit self, ground: Area, damage: Damaged) {
  if not @stroke.gives_up(ground) { fail damage }
  @first_loss = @first_loss else damage
}

pub fn Stakes.note_readable_change(edit self) { @changes_readable_paint = true }

pub fn Stakes.fail_if_paint_is_at_stake(self) {
  if @changes_readable_paint and @first_loss is some(damage) { fail damage }
}

// Fails if the stroke would give ground up and also erase readable paint. This comes before the
// stroke's writes, so that a refusal leaves every file as it was.
pub fn check_ahead(folder: io.Folder, committed: Catalog, stroke: Stroke, coats: [Coat]) {
  if stroke.erased_block() is none { return }

  var stakes = Stakes(stroke)
  for coat in coats {
    for id, masks in coat.masks {
      region = stakes.open_region(folder, committed, id) else continue
      for slot, mask in masks {
        patch = stakes.read_patch(region, slot) else continue
        if stakes.changes_readable_paint { continue }  // From here on, only losses matter.
        if patch.has_paint_under(mask) { stakes.note_readable_change() }
      }
    }
  }

  stakes.fail_if_paint_is_at_stake()
}

// The stroke is a blank block, and the cell is in it.
pub spec fn erases(stroke: Stroke, cell: Point) -> Bool {
  stroke is :block(' ', area) and area.has(cell)
}
