// Undo and redo. They stage the patches that the strokes' files have kept, just as a stroke stages
// its own, and commit those and the history by one new catalog.
import ./catalog { open_region }
import ./grid { Slot }
import ./history { Direction, Entry }
import ./map_folder
import ./patch { Patch }
import ./region { Region }
import ./stroke_file { Side, StrokeFile }
import ./turns { WritingTurn }

// Returns the strokes in the order that they were undone or redone.
pub fn travel(path: Path, direction: Direction, count: Int) -> List<Entry> {
  require count > 0

  // It has one turn and one commit, after all of its staging, and succeeds just if that does.
  claim turns.begin_writing.calls.size <= 1 and catalog.commit.calls.size <= 1
  claim before Region.stage(_, _) { catalog.commit never called }
  claim before catalog.commit(_, _) { Region.stage never failed }
  claim succeeds == (catalog.commit returned _)

  // It never gets past damage, in the map or in a stroke's file.
  claim before catalog.commit(_, _) {
    open_region never failed and StrokeFile.open never failed and restored_patches never failed
  }

  // What it commits is the history moved by just the strokes that it returns.
  claim before catalog.commit(_, saved) {
    any turns.begin_writing(_) returned turn {
      any WritingTurn.travel(_, _, _) returned strokes {
        saved.strokes == turn.catalog.strokes
          and turn.catalog.history is some(before)
          and saved.history is some(after)
          and after.has_traveled(before, direction, count, strokes)
      }
    }
  }

  claim WritingTurn.travel.calls.size <= 1
  claim if succeeds {
    last WritingTurn.travel returned strokes and strokes == result
  }

  // It builds on each region as it was committed, and stages just what it found to differ there.
  claim before WritingTurn.stage(turn, region, staged) {
    turn.has_committed(region)
      and last restored_patches(compared, _, _) returned changes
      and identical(compared, region)
      and identical(changes, staged)
  }

  claim before restored_patches(_, _, side) { (side is :before) == (direction is :undo) }

  folder = map_folder.open(path)
  var turn = turns.begin_writing(folder)
  strokes = turn.travel(direction, count)
  files = strokes.map(entry => StrokeFile.open(folder, path, entry.number, entry.index))
  side: Side = if direction is :undo { :before } else { :after }
  reached = Set.of(files.flat_map(file => file.regions()))

  // Look for damage first, so that it leaves no waste.
  for id in reached {
    fail_if_damaged(open_region(folder, turn.catalog, id), files, side)
  }

  for id in reached {
    region = open_region(folder, turn.catalog, id)
    changes = restored_patches(region, files, side)
    if not changes.is_empty() { turn.stage(region, changes) }
  }

  turn.commit()
  strokes
}

// Reads all that restoring the region will. It keeps none of that, since the patches of all the
// regions may be too many to hold on to.
fn fail_if_damaged(region: Region, files: [StrokeFile], side: Side) {
  _ = restored_patches(region, files, side)
}

// Fails if any patch that the strokes changed is lost.
fn restored_patches(region: Region, files: [StrokeFile], side: Side) -> Map<Slot, Patch> {
  claim if succeeds {
    Region.patch never failed and StrokeFile.patches never failed
  }

  claim before differing(compared, wanted) {
    identical(compared, region) and last overlay returned merged and identical(wanted, merged)
  }

  claim if succeeds {
    last differing returned changes and identical(result, changes)
  }

  differing(region, overlay(files.map(file => file.patches(region.id, side))))
}

fn differing(region: Region, wanted: Map<Slot, Patch>) -> Map<Slot, Patch> {
  // It has each patch that's wanted, unless that's the one that's saved already, and no others.
  claim if succeeds {
    every slot, patch in result { wanted.get(slot) == patch }
  }

  claim if succeeds {
    every slot, patch in wanted {
      any Region.patch(_, read_slot) returned saved {
        read_slot == slot and result.has(slot) == (saved != patch)
      }
    }
  }

  var changes = Map<Slot, Patch>()
  for slot, patch in wanted {
    if region.patch(slot) != patch { changes[slot] = patch }
  }

  changes
}

// Each slot gets its patch from the last layer that has one.
fn overlay(layers: [Map<Slot, Patch>]) -> Map<Slot, Patch> {
  // So all of them at once leave each patch as one at a time would.
  claim every slot: Slot, start: Patch {
    (result.get(slot) else start) == after_each(layers, slot, start)
  }

  var patches = Map<Slot, Patch>()
  for layer in layers {
    for slot, patch in layer { patches[slot] = patch }
  }

  patches
}

spec fn after_each(layers: [Map<Slot, Patch>], slot: Slot, start: Patch) -> Patch {
  last = layers.last() else return start
  last.get(slot) else after_each(layers[..layers.size - 1], slot, start)
}
