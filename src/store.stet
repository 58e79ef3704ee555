// Saves strokes in a map's folder.
//
// A stroke is staged in each region that it changes and in a file of its own, and then committed by
// one new catalog. Staging alters nothing that the old catalog leads to, so there's nothing to
// recover after a crash.
import io
import lru { Lru }
import ./blob { Blob }
import ./catalog { Catalog, open_region }
import ./coat { Coat }
import ./grid { Area, Point, RegionId, Slot, region_side }
import ./history { Entry }
import ./lost_ground { Stakes, erases }
import ./map_folder
import ./patch { Patch }
import ./region { Damaged, Region }
import ./stroke { Stroke }
import ./stroke_file { Writer }
import ./turns { WritingTurn }

// A fill may cross more regions than a process can have files open.
const max_open_regions = 128

pub type Outcome =
  | landed(number: Int, patches: Int, regions: Int)
  | gave_up(number: Int, patches: Int, regions: Int)  // It landed, and emptied the history.
  | unchanged

// The patches that a stroke changes in one region.
data Changes {
  before: Map<Slot, Patch> = Map(),  // A lost patch has no entry here.
  after: Map<Slot, Patch> = Map(),
}

pub fn apply(path: Path, stroke: Stroke) -> Outcome {
  // A stroke has one commit, after all of its staging, and none if any of that failed.
  claim catalog.commit.calls.size <= 1
  claim before catalog.commit(_, _) { Region.stage never failed }
  claim before Region.stage(_, _) {
    turns.begin_writing returned _ and catalog.commit never called
  }

  // It's said to have landed exactly when that commit succeeded.
  claim if succeeds { (result is not :unchanged) == (catalog.commit returned _) }

  // It has one turn, and builds on each region as that turn found it committed.
  claim turns.begin_writing.calls.size <= 1
  claim before WritingTurn.stage(turn, region, _) { turn.has_committed(region) }

  // It stages nothing but the patches that it has just found to differ in that region.
  claim before WritingTurn.stage(_, region, staged) {
    last changed_patches(compared, _, _) returned changes
      and identical(compared, region)
      and identical(changes.after, staged)
  }

  // Its own file is one that the history doesn't need yet, and is whole before the commit.
  claim before Writer.add(file, _, _, _) { is_next(file) and catalog.commit never called }
  claim before Writer.finish(file) { is_next(file) and catalog.commit never called }
  claim before catalog.commit(_, _) { Writer.add never failed and Writer.finish returned _ }

  // Its entry in the history leads to that file.
  claim before WritingTurn.commit(_) { WritingTurn.count_stroke.calls.size == 1 }
  claim before WritingTurn.count_stroke(turn, counted) {
    counted is not some(entry)
      or (entry.number == turn.catalog.strokes + 1
        and any Writer.finish(_) returned index { entry.index == index })
  }

  // It goes without an entry, and so can't be undone, only if it changed no readable patch.
  claim before WritingTurn.count_stroke(_, counted) {
    counted is not none or every Writer.add(_, _, before, _) returned _ { before.is_empty() }
  }

  // It says that it gave ground up just when it went without one.
  claim if succeeds {
    (result is :gave_up(_, _, _)) == (WritingTurn.count_stroke(entry: none) called)
  }

  // It gives up a region only if that's lost, and it erases every cell there.
  claim before WritingTurn.give_up(_, id) {
    open_region(id: id) failed Damaged { .. }
      and every cell: Point { cell.patch().region() != id or erases(stroke, cell) }
  }

  // The same goes for a patch, since `changed_patches` is asked about this stroke.
  claim before changed_patches(_, _, asked) { identical(asked.stroke, stroke) }

  // Before it commits, it has staged or given up every region that a coat reaches.
  claim before WritingTurn.commit(_) {
    any lay_out(_, _, _) returned coats {
      every coat in coats {
        every id, _ in coat.masks { has_staged(id) or has_given_up(id) }
      }
    }
  }

  folder = map_folder.open(path)
  stroke.fail_if_too_large()  // This comes first, so that the refusal doesn't wait for a turn.
  var turn = turns.begin_writing(folder)
  coats = lay_out(folder, turn.catalog, stroke)
  lost_ground.check_ahead(folder, turn.catalog, stroke, coats)

  var file = turn.next_stroke_file(), stakes = Stakes(stroke), tally = Tally {}
  reached = Set.of(coats.flat_map(coat => coat.masks.keys()))
  for id in reached {
    invariant every other in reached {
      _rest.has(other) or has_staged(other) or has_given_up(other)
    }

    invariant stakes.changes_readable_paint
      or every Writer.add(_, _, before, _) returned _ { before.is_empty() }

    region = stakes.open_region(folder, turn.catalog, id) else {
      turn.give_up(id)
      tally.add_lost_region()
      continue
    }

    changes = changed_patches(region, coats, edit stakes)
    if changes.after.is_empty() { continue }
    turn.stage(region, changes.after)
    file.add(id, changes.before, changes.after)
    tally.add(id, changes)
  }

  if tally.regions == 0 { return :unchanged }
  stakes.fail_if_paint_is_at_stake()  // A failing disk may have lost ground since the check ahead.

  (number, index) = (file.number, file.finish())
  entry = if stakes.first_loss is none { some(tally.entry(number, stroke, index)) } else { none }
  turn.count_stroke(entry)
  turn.commit()
  if entry is none { return :gave_up(number, tally.patches, tally.regions) }
  :landed(number, tally.patches, tally.regions)
}

spec fn is_next(file: Writer) -> Bool {
  any turns.begin_writing(_) returned turn {
    identical(file.folder, turn.folder)
      and file.number == turn.catalog.strokes + 1
      and not turn.catalog.keeps(file.number)
  }
}

// The region's changes have been worked out, and were staged and kept unless there were none.
spec fn has_staged(id: RegionId) -> Bool {
  any changed_patches(region, _, _) returned changes {
    region.id == id
      and (changes.after.is_empty()
        or (any WritingTurn.stage(_, target, staged) returned _ {
          target.id == id and identical(staged, changes.after)
        } and has_kept(id, changes)))
  }
}

spec fn has_kept(id: RegionId, changes: Changes) -> Bool {
  any Writer.add(_, added, before, after) returned _ {
    added == id and identical(before, changes.before) and identical(after, changes.after)
  }
}

spec fn has_given_up(id: RegionId) -> Bool {
  any WritingTurn.give_up(_, given_up) returned _ { given_up == id }
}

fn lay_out(folder: io.Folder, committed: Catalog, stroke: Stroke) -> List<Coat> {
  // A fill never goes on past ground that it couldn't read.
  claim if succeeds { open_region never failed and Region.patch never failed }

  var open = Lru<RegionId, Region>(max_open_regions, max_weight: 0)
  stroke.coats(committed.regions.keys(), id => {
    if open.lookup(id.region()) is some(region) { return region.patch(id.slot()) }
    region = open_region(folder, committed, id.region())
    patch = region.patch(id.slot())
    _ = open.put(id.region(), region, weight: 0)
    patch
  })
}

fn changed_patches(region: Region, coats: [Coat], edit stakes: Stakes) -> Changes {
  // A patch is rewritten only if it differs from the one that's saved, or is lost and made blank.
  claim if succeeds {
    every slot, changed in result.after {
      (any Region.patch(_, read_slot) returned saved { read_slot == slot and saved != changed })
        or (changed.has_no_paint()
          and any Region.patch(_, read_slot) failed _ { read_slot == slot })
    }
  }

  // What's kept for undoing a change is the patch that was saved, unless that was lost.
  claim if succeeds {
    every slot, _ in result.after {
      if result.before.get(slot) is some(kept) {
        any Region.patch(_, read_slot) returned saved { read_slot == slot and saved == kept }
      } else {
        any Region.patch(_, read_slot) failed _ { read_slot == slot }
      }
    }
  }

  claim if succeeds {
    every slot, _ in result.before { result.after.has(slot) }
  }

  // It gets past a patch that it can't read only if that's damage, and it erases every cell there.
  claim if succeeds {
    every Region.patch(_, slot) failed problem {
      problem is Damaged(_) and every cell: Point {
        cell.patch() != region.id.patch(slot) or erases((old stakes).stroke, cell)
      }
    }
  }

  // The stakes are told of any change to a readable patch.
  claim if succeeds { result.before.is_empty() or stakes.changes_readable_paint }
  claim if (old stakes).changes_readable_paint { stakes.changes_readable_paint }

  id = region.id
  var changes = Changes {}
  for slot in Set.of(coats.flat_map(coat => coat.masks.get(id)?.keys() else [])) {
    before = stakes.read_patch(region, slot) else {
      changes.after[slot] = Patch.blank()
      continue
    }

    var after = copy before
    for coat in coats { after.paint(coat.mask(id.patch(slot)), coat.tile) }
    if after == before { continue }
    changes.before[slot] = before
    changes.after[slot] = after
    stakes.note_readable_change()
  }

  changes
}

// How much a stroke has changed so far.
data Tally {
  patches: Size = 0,
  regions: Size = 0,
  bounds: Area? = none,  // The smallest rectangle around the readable cells that changed.
}

fn Tally.add(edit self, id: RegionId, changes: Changes) {
  @patches += changes.after.size
  @regions += 1
  for slot, before in changes.before {
    corner = id.patch(slot).area().top_left()
    if before.differences(changes.after[slot], corner) is some(area) {
      @bounds = area.join(@bounds)
    }
  }
}

fn Tally.add_lost_region(edit self) {
  @patches += region_side * region_side
  @regions += 1
}

// The history's entry for a stroke that gave no ground up.
fn Tally.entry(self, number: Size, stroke: Stroke, index: Blob) -> Entry {
  bounds = @bounds else panic("a cell has changed")
  Entry {
    number,
    word: stroke.word(),
    top_left: bounds.top_left(),
    bottom_right: bounds.bottom_right(),
    patches: @patches,
    regions: @regions,
    index,
  }
}
