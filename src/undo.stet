// Undo and redo. They stage the patches that the strokes' files have kept, just as a stroke stages
// its own, and commit those and the history by one new catalog.
import ./catalog { WritingTurn }
import ./grid { RegionId, Slot }
import ./history { Direction, Entry }
import ./patch { Patch }
import ./region { Region }
import ./store { open_region }
import ./stroke_file { Side, StrokeFile }

// Returns the strokes in the order that they were undone or redone.
pub fn travel(folder: Path, direction: Direction, count: Int) -> List<Entry> {
  require count > 0

  var turn = catalog.begin_writing(folder)
  strokes = turn.travel(direction, count)
  files = strokes.map(entry => StrokeFile.open(turn.folder, entry.number, entry.index))
  side: Side = if direction is :undo { :before } else { :after }
  reached = Set.of(files.flat_map(file => file.regions()))

  // Look for damage first, so that it leaves no waste. The patches may be too many to hold on to.
  for id in reached {
    _ = restored_patches(open_region(turn.folder, turn.catalog, id), files, side)
  }

  for id in reached {
    region = open_region(turn.folder, turn.catalog, id)
    changes = restored_patches(region, files, side)
    if not changes.is_empty() { turn.stage(region, changes) }
  }

  turn.commit()
  strokes
}

// Fails if any patch that the strokes changed is lost.
fn restored_patches(region: Region, files: [StrokeFile], side: Side) -> Map<Slot, Patch> {
  var changes = Map<Slot, Patch>()
  for slot, patch in overlay(files.map(file => file.patches(region.id, side))) {
    if region.patch(slot) != patch { changes[slot] = patch }
  }

  changes
}

// Each slot gets its patch from the last layer that has one.
fn overlay(layers: [Map<Slot, Patch>]) -> Map<Slot, Patch> {
  var patches = Map<Slot, Patch>()
  for layer in layers {
    for slot, patch in layer { patches[slot] = patch }
  }

  patches
}
