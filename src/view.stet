// What the commands that only look at a map print. Each function copies that out during a reader's
// turn, which ends when it returns, so a slow printer never holds up the game.
import ./grid { Area }
import ./history { History }
import ./map_folder
import ./picture { Picture }
import ./region { Region }
import ./tidy { Usage }
import ./turns

// The most wasteful region comes first.
pub data Info { strokes: Size, regions: List<Usage> }

pub fn picture_of(path: Path, area: Area) -> Picture {
  folder = map_folder.open(path)
  turn = turns.begin_reading(folder)
  var picture = Picture(area)
  for id, head in turn.catalog.regions {
    if not area.touches_region(id) { continue }
    region = Region.open(folder, id, head)
    for slot in region.slots() {
      if area.touches_patch(id.patch(slot)) { picture.add(id.patch(slot), region.patch(slot)) }
    }
  }

  picture
}

pub fn history_of(path: Path) -> History {
  folder = map_folder.open(path)
  turn = turns.begin_reading(folder)
  turn.catalog.intact_history(folder)
}

pub fn info_of(path: Path) -> Info {
  folder = map_folder.open(path)
  turn = turns.begin_reading(folder)
  regions = tidy.survey(folder, turn.catalog)
  Info {
    strokes: turn.catalog.strokes,
    regions: tidy.choose(regions, min_waste: 0, limit: regions.size),
  }
}
