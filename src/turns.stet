// The right to read a map or to change it, which lasts as long as the lock on its folder is held.
import file_trees
import io
import ./catalog { Catalog }
import ./grid { RegionId, Slot }
import ./history { Direction, Entry, History }
import ./links
import ./map_folder { FolderError }
import ./patch { Patch }
import ./permissions
import ./region { Region }
import ./region_file
import ./stroke_file { Writer }

// The catalog, and the shared lock that keeps it current.
pub type ReadingTurn { pub readonly catalog: Catalog, lock: io.Lock }

// A reader keeps writers out, since two strokes could otherwise reuse the space that it's reading.
pub fn begin_reading(folder: io.Folder) -> ReadingTurn {
  (lock, committed) = lock_and_load(folder, is_shared: true)
  ReadingTurn { catalog: committed, lock }
}

// The sole right to change a map. Staging and committing are its methods, and it owns the lock, so
// code that lets the lock go before its commit doesn't compile.
pub type WritingTurn {
  pub readonly folder: read io.Folder,
  pub readonly catalog: Catalog,  // As it was last committed.
  pub readonly draft: Catalog,    // What the next commit will save.
  lock: io.Lock,
}

// The last run may have been killed between its rename and its sync. A power cut could then bring
// the older catalog back, so the space that it points to isn't vacant until the folder is synced.
pub fn begin_writing(folder: io.Folder) -> WritingTurn {
  claim if succeeds { io.Folder.sync returned _ }
  claim before io.Folder.sync(synced, name) {
    identical(synced, folder) and name == "" and lock_and_load returned _
  }

  // It has the map to itself, and starts from the catalog that it read under that lock.
  claim if succeeds {
    any lock_and_load(locked, is_shared) returned (lock, loaded) {
      identical(locked, folder)
        and not is_shared
        and identical(result.lock, lock)
        and identical(result.catalog, loaded)
    }
  }

  claim if succeeds {
    identical(result.folder, folder) and identical(result.draft, result.catalog)
  }

  // There's no turn until that catalog's files have been looked over for symbolic links.
  claim if succeeds {
    any links.fail_if_linked(within, checked) returned _ {
      identical(checked, result.catalog) and identical(within, folder)
    }
  }

  (lock, committed) = lock_and_load(folder, is_shared: false)
  links.fail_if_linked(folder, committed)
  folder.sync()
  WritingTurn { folder, draft: copy committed, catalog: committed, lock }
}

// The turn that starts a map. It refuses a folder with files in it, since they may be the regions
// of a map that has lost its catalog, and tidying would then take them for leftovers.
pub fn begin_new_map(folder: io.Folder) -> WritingTurn {
  lock = folder.lock()
  if not folder.list_names().all(name => file_trees.is_unfinished(name)) {
    fail FolderError.not_empty
  }

  WritingTurn { folder, catalog: Catalog {}, draft: Catalog {}, lock }
}

fn lock_and_load(folder: io.Folder, is_shared: Bool) -> (io.Lock, Catalog) {
  // The catalog is read under the lock that's returned with it.
  claim before io.Folder.read(_, _, _) { io.Folder.lock(shared: is_shared) returned _ }
  claim io.Folder.lock.calls.size <= 1
  claim before io.Folder.lock(locked, _, _) { identical(locked, folder) }
  claim if succeeds {
    any io.Folder.lock(_, _, _) returned lock { identical(result.0, lock) }
  }

  claim if succeeds {
    any catalog.load(from) returned loaded {
      identical(from, folder) and identical(loaded, result.1)
    }
  }

  catalog.fail_if_missing(folder)
  lock = folder.lock(shared: is_shared)
  (lock, catalog.load(folder))
}

// The region was opened with the head that the catalog has for it, or is empty if there's none.
pub spec fn WritingTurn.has_committed(self, region: Region) -> Bool {
  identical(region.folder, @folder) and region.head == @catalog.regions.get(region.id)
}

// Writes the changes into the region's file, and puts its new head in the draft.
pub fn WritingTurn.stage(edit self, take region: Region, changes: Map<Slot, Patch>) {
  // A region only protects what its own head leads to. So a file that the catalog names may only be
  // written through the head that the catalog has for it.
  proved require identical(region.folder, @folder)
  proved require @has_committed(region) or not @catalog.names(region.id, region.generation)

  claim identical(@folder, old @folder) and identical(@catalog, old @catalog)
  claim @draft.strokes == old @draft.strokes and identical(@draft.history, old @draft.history)
  claim Region.stage.calls.size <= 1
  claim before Region.stage(staged, patches) {
    identical(staged, old region) and identical(patches, changes)
  }

  // The draft gets the head that was staged, and keeps every other region's.
  claim if succeeds { Region.stage never failed }
  claim if succeeds {
    any Region.stage(_, _) returned head { @draft.regions.get((old region).id) == head }
  }

  claim every other: RegionId {
    other == (old region).id or @draft.regions.get(other) == (old @draft).regions.get(other)
  }

  id = region.id
  @draft.set_head(id, region.stage(changes))
}

// Makes a region blank in the draft, without reading it. Its file becomes a leftover.
pub fn WritingTurn.give_up(edit self, id: RegionId) {
  claim identical(@folder, old @folder) and identical(@catalog, old @catalog)
  claim if succeeds { not @draft.regions.has(id) }
  claim every other: RegionId {
    other == id or @draft.regions.get(other) == (old @draft).regions.get(other)
  }

  if @catalog.regions.get(id) is some(head) {
    permissions.fail_if_protected(@folder, region_file.file_name(id, head.generation))
  }

  @draft.set_head(id, none)
}

// A writer for the next stroke's file. It takes `edit` only so that the writer borrows the folder,
// and not the whole turn.
pub fn WritingTurn.next_stroke_file(edit self) -> Writer {
  claim identical(result.folder, @folder) and result.number == @catalog.strokes + 1
  claim not @catalog.keeps(result.number)

  number = @catalog.strokes + 1
  if @catalog.history is some(history) and history.keeps(number) {
    panic("no stroke number is used twice")
  }

  Writer(@folder, number, permissions_of: catalog.file_name)
}

// Counts a stroke in the draft. One with no entry can't be undone, so it empties the history.
pub fn WritingTurn.count_stroke(edit self, entry: Entry?) {
  claim identical(@draft, Catalog {
    ..old @draft,
    strokes: old @draft.strokes + 1,
    history: @draft.history,
  })

  claim @draft.history is some(history)
    and history.standing == history.kept.size
    and history.kept.last() == entry
  claim if entry is some(added) and (old @draft).history is some(before) {
    @draft.history is some(after) and after.has_added(before, added)
  }

  @draft.strokes += 1
  if entry is none or @draft.history is none { @draft.history = History() }
  if entry is some(added) and edit @draft.history is some(history) { history.add(added) }
}

// Marks strokes as undone or redone in the draft, and returns them in that order.
pub fn WritingTurn.travel(edit self, direction: Direction, count: Int) -> List<Entry> {
  require count > 0

  // It changes nothing but how many strokes stand, so it takes no number and forgets nothing.
  claim identical(@folder, old @folder) and identical(@catalog, old @catalog)
  claim identical(@draft, Catalog { ..old @draft, history: @draft.history })
  claim if succeeds {
    (old @draft).history is some(before)
      and @draft.history is some(after)
      and after.has_traveled(before, direction, count, result)
  }

  var history = @draft.intact_history(@folder)
  strokes = history.travel(direction, count)
  @draft.history = history
  strokes
}

// Drops the oldest strokes from the draft's history, and returns them.
pub fn WritingTurn.forget(edit self, count: Int) -> History {
  require count > 0

  // It changes nothing but the history.
  claim identical(@folder, old @folder) and identical(@catalog, old @catalog)
  claim identical(@draft, Catalog { ..old @draft, history: @draft.history })
  claim if succeeds {
    (old @draft).history is some(before)
      and @draft.history is some(after)
      and after.has_forgotten(before, count, result)
  }

  var history = @draft.intact_history(@folder)
  forgotten = history.forget(count)
  @draft.history = history
  forgotten
}

// Makes all that has been staged live, at once.
pub fn WritingTurn.commit(edit self) {
  claim catalog.commit.calls.size <= 1
  claim before catalog.commit(folder, saved) {
    identical(folder, old @folder) and identical(saved, old @draft)
  }

  claim if succeeds {
    catalog.commit returned _ and identical(@catalog, old @draft)
  }

  claim identical(@folder, old @folder) and identical(@draft, old @draft)

  catalog.commit(@folder, @draft)
  @catalog = copy @draft
}
