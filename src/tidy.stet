// Gives wasted space back. A region is tidied by copying its live patches to a new file, committing
// that as a stroke would be, and then removing the old file.
import io
import ./catalog { Catalog }
import ./grid { RegionId, Slot }
import ./map_folder
import ./patch { Patch }
import ./region { Region }
import ./region_file
import ./stroke_file
import ./turns { WritingTurn }

// Each commit writes the whole catalog, so a long list of regions is tidied in this many batches.
const max_commits = 64

pub data Usage { id: RegionId, file_bytes: Size, wasted_bytes: Size }

pub data Report {
  leftovers: Int,       // How many region files were removed that the catalog didn't name.
  tidied: List<Usage>,  // As they were beforehand, in the order that they were tidied.
}

pub fn survey(folder: io.Folder, committed: Catalog) -> List<Usage> {
  // Each region is listed, and its waste is whatever isn't live.
  claim if succeeds { result.map(usage => usage.id) == committed.regions.keys() }
  claim if succeeds {
    every usage in result {
      committed.regions.get(usage.id)?.live_bytes == usage.file_bytes - usage.wasted_bytes
    }
  }

  committed.regions.map((id, head) => {
    file_bytes = Region.open(folder, id, head).file_size()
    Usage { id, file_bytes, wasted_bytes: file_bytes - head.live_bytes }
  })
}

// Which regions to tidy, and in what order.
pub fn choose(regions: [Usage], min_waste: Size, limit: Size) -> List<Usage> {
  // The most wasteful region comes first, then the next, and so on.
  claim every j in 0..result.size {
    every i in 0..j { result[i].wasted_bytes >= result[j].wasted_bytes }
  }

  // No region is passed over for one that wastes less.
  claim every other in regions {
    result.has(other) or every chosen in result { chosen.wasted_bytes >= other.wasted_bytes }
  }

  // It takes as many of the wasteful regions as the limit allows, and no others.
  claim result.size == min(limit, regions.count(usage => usage.wasted_bytes >= min_waste))
  claim every chosen in result { regions.has(chosen) and chosen.wasted_bytes >= min_waste }

  var wasteful = regions.filter(usage => usage.wasted_bytes >= min_waste)
  wasteful.sort_by(usage => -usage.wasted_bytes)
  wasteful.truncate(limit)
  wasteful
}

// Tidies the regions that waste `min_waste` bytes or more, or the worst `limit` of them.
pub fn tidy(path: Path, min_waste: Size, limit: Size? = none) -> Report {
  // It opens one folder, once, even at a session's end.
  claim io.Folder.open_to_edit.calls.size <= 1

  // It never writes into a file that the committed catalog names.
  claim before WritingTurn.stage(turn, copied, _) {
    not turn.catalog.names(copied.id, copied.generation)
  }

  // Nor does it remove one, since leftovers are all that it removes.
  claim never uses region_file.remove_file except [remove_leftovers]
  claim never uses stroke_file.remove_file except [remove_forgotten_strokes]

  // It leaves the history as it is.
  claim never uses WritingTurn.count_stroke
  claim never uses WritingTurn.travel
  claim never uses WritingTurn.forget

  // It changes a region only by copying it, and copies just those that were chosen, in their order.
  claim never uses WritingTurn.stage except [copy_region]
  claim before copy_region(_, id) {
    last choose returned chosen and chosen.get(copy_region.calls.size)?.id == id
  }

  claim if succeeds {
    last choose returned chosen
      and chosen == result.tidied
      and copy_region.calls.size == chosen.size
  }

  // They're chosen from all of the committed regions.
  claim before survey(surveyed, committed) {
    any turns.begin_writing(_) returned turn {
      identical(surveyed, turn.folder) and identical(committed, turn.catalog)
    }
  }

  claim before choose(regions, least, most) {
    last survey returned surveyed
      and regions == surveyed
      and least == min_waste
      and most == (limit else regions.size)
  }

  folder = map_folder.open(path)
  var turn = turns.begin_writing(folder)

  // The survey fails if a live file is missing or cut short. A leftover may then be the best copy.
  regions = survey(folder, turn.catalog)

  // These need no free space, so they have to come before the copying, which does.
  leftovers = remove_leftovers(turn)
  remove_forgotten_strokes(turn)

  tidied = choose(regions, min_waste, limit else regions.size)
  for batch in tidied.chunks(tidied.size / max_commits + 1) {
    invariant copy_region.calls.size <= tidied.size
    invariant _rest.remaining().flat_map(part => part) == tidied[copy_region.calls.size..]

    compact(edit turn, batch)
  }

  Report { leftovers, tidied }
}

fn compact(edit turn: WritingTurn, batch: [Usage]) {
  claim before copy_region(_, id) { batch.get(copy_region.calls.size)?.id == id }
  claim if succeeds { copy_region.calls.size == batch.size }

  claim if succeeds {
    after copy_region(_, _) returned _ { catalog.commit returned _ }
  }

  // The old files stay until all of the new ones have been staged and committed.
  claim before catalog.commit(_, _) { Region.stage never failed }
  claim before remove_leftovers(remover) {
    last catalog.commit(_, saved) returned _ and identical(saved, remover.catalog)
  }

  for usage in batch { copy_region(edit turn, usage.id) }
  turn.commit()
  _ = remove_leftovers(turn)
}

// Stages a copy of the region in its next generation's file.
fn copy_region(edit turn: WritingTurn, id: RegionId) {
  // No cell changes. Each slot of the copy has the patch that it has in the committed file.
  claim every original: List<u8>, copied: List<u8>, slot: Slot, patch: Patch {
    if succeeds and has_read(original) and region.has_all_writes(copied) {
      if region.stores(original, (old turn).catalog.regions.get(id), slot, patch) {
        region.stores(copied, turn.draft.regions.get(id), slot, patch)
      }
    }
  }

  // That file is the one that it reads, and it isn't the one that it writes.
  claim Region.open.calls.size <= 1
  claim before Region.open(folder, opened, head) {
    identical(folder, (old turn).folder)
      and opened == id
      and (old turn).catalog.regions.get(id) == head
  }

  claim WritingTurn.stage.calls.size <= 1
  claim before WritingTurn.stage(_, target, _) {
    target.id == id and not (old turn).catalog.names(id, target.generation)
  }

  head = turn.catalog.regions[id]
  patches = Region.open(turn.folder, id, head).patches()
  turn.stage(Region.replacement(turn.folder, id, head), patches)
}

// All that was read from the opened region agrees with these bytes.
spec fn has_read(file: [u8]) -> Bool {
  every Region.open(_, _, _) returned opened { io.holds(opened.source_name(), file) }
}

// A leftover comes from tidying, from a stroke that was cut short, or from erasing a whole region.
fn remove_leftovers(turn: WritingTurn) -> Int {
  // A file that the catalog names is never removed.
  claim before region_file.remove_file(folder, id, generation) {
    identical(folder, turn.folder) and not turn.catalog.names(id, generation)
  }

  var removed = 0
  for name in turn.folder.list_names() {
    (id, generation) = region_file.parse_file_name(name) else continue
    if turn.catalog.is_live(id, generation) { continue }
    region_file.remove_file(turn.folder, id, generation)
    removed += 1
  }

  removed
}

// This also removes the file of a stroke that was cut short.
fn remove_forgotten_strokes(turn: WritingTurn) {
  // A file that the history needs is never removed.
  claim before stroke_file.remove_file(folder, number) {
    identical(folder, turn.folder) and not turn.catalog.keeps(number)
  }

  history = turn.catalog.history else return  // If it's damaged, there's no telling what it needs.
  for name in turn.folder.list_names() {
    number = stroke_file.parse_file_name(name) else continue
    if not history.keeps(number) { stroke_file.remove_file(turn.folder, number) }
  }
}
