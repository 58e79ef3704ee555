// The catalog says which file and which directory are live for each region. Replacing it, by a
// rename, is the one step that commits a change, however many regions that touched.
//
// The file is a signature, the size of the next part, the Ground and then the History. Those two
// each start with their own CRC-32C, so that damage to the history doesn't cost the map.
import bytes { Bytes }
import crc
import file_trees
import io
import ./grid { RegionId, Slot }
import ./history { Direction, Entry, History }
import ./map_folder { FolderError }
import ./patch { Patch }
import ./permissions
import ./region { Head, Region }
import ./region_file
import ./stroke_file { Writer }

const file_name = "catalog"
const signature = "campaign map 2\n"

// Earlier builds wrote this, and then just the Ground.
const first_signature = "campaign map\n"

pub data Catalog {
  strokes: Size = 0,                     // How many have landed.
  regions: Map<RegionId, Head> = Map(),  // A blank region has no entry.
  history: History? = History(),         // This is none if it's damaged.
}

// All of a catalog but its history.
data Ground { strokes: Size = 0, regions: Map<RegionId, Head> = Map() }

Ground is Bytes { is_saved = true }

fn Catalog.set_head(edit self, id: RegionId, staged: Head?) {
  if staged is some(head) { @regions[id] = head } else { _ = @regions.swap_remove(id) }
}

pub data DamagedCatalog { file: Text }

pub DamagedCatalog is Shown {
  fn text(self) -> LogLine { "{@file} is damaged" }
}

pub data DamagedHistory { file: Text }

pub DamagedHistory is Shown {
  fn text(self) -> LogLine {
    "{@file} has a damaged history; the next stroke will start a new one"
  }
}

pub fn Catalog.intact_history(self, folder: io.Folder) -> History {
  @history else fail DamagedHistory { file: folder.name_of(file_name) }
}

// The history needs this stroke's file.
pub spec fn Catalog.keeps(self, number: Int) -> Bool {
  @history is some(history) and any entry in history.kept { entry.number == number }
}

// Opens a region as the catalog has it. One that has no entry is blank.
pub fn open_region(folder: io.Folder, committed: Catalog, id: RegionId) -> Region {
  from folder
  claim if succeeds {
    identical(result.folder, folder)
      and result.id == id
      and result.head == committed.regions.get(id)
  }

  head = committed.regions.get(id) else return Region.empty(folder, id)
  region = Region.open(folder, id, head)

  // A file that's cut short is all lost, even the patches that it still has.
  _ = region.file_size()
  region
}

// The disk failed at the very point of committing, so either catalog may be the live one.
pub data Unconfirmed { cause: io.Error }

pub Unconfirmed is Shown {
  fn text(self) -> LogLine { "the change may or may not have landed: {@cause}" }
}

// It refuses a folder with files in it, since they may be the regions of a map that has lost its
// catalog, and tidying would then take them for leftovers.
pub fn create(path: Path) {
  // The folder is looked at under the lock, so another run can't start a map there meanwhile.
  claim before io.Folder.list_names(listed, _) {
    any io.Folder.lock(locked, _, is_shared) returned _ {
      identical(locked, listed) and not is_shared
    }
  }

  io.make_folders(path)
  folder = map_folder.open(path)
  lock = folder.lock()
  if not folder.list_names().all(name => file_trees.is_unfinished(name)) {
    fail FolderError.not_empty
  }

  var turn = WritingTurn { folder, catalog: Catalog {}, draft: Catalog {}, lock }
  turn.commit()
}

// The catalog, and the lock that keeps it current.
pub type Turn { pub readonly catalog: Catalog, lock: io.Lock }

// A reader keeps writers out, since two strokes could otherwise reuse the space that it's reading.
pub fn begin_reading(folder: io.Folder) -> Turn { take_turn(folder, is_shared: true) }

// The sole right to change a map. Staging and committing are its methods, and it owns the lock, so
// code that lets the lock go before its commit doesn't compile.
pub type WritingTurn {
  pub readonly folder: read io.Folder,
  pub readonly catalog: Catalog,  // As it was last committed.
  pub readonly draft: Catalog,    // What the next commit will save.
  lock: io.Lock,
}

// The last run may have been killed between its rename and its sync. A power cut could then bring
// the older catalog back, so the space that it points to isn't vacant until the folder is synced.
pub fn begin_writing(folder: io.Folder) -> WritingTurn {
  claim if succeeds { io.Folder.sync returned _ }
  claim before io.Folder.sync(synced, name) {
    identical(synced, folder) and name == "" and take_turn returned _
  }

  // It has the map to itself, and starts from the catalog that it read under that lock.
  claim if succeeds {
    any take_turn(locked, is_shared) returned turn {
      identical(locked, folder)
        and not is_shared
        and identical(result.lock, turn.lock)
        and identical(result.catalog, turn.catalog)
    }
  }

  claim if succeeds {
    identical(result.folder, folder) and identical(result.draft, result.catalog)
  }

  // There's no turn until that catalog's files have been looked over for symbolic links.
  claim if succeeds {
    any Catalog.fail_if_linked(checked, within) returned _ {
      identical(checked, result.catalog) and identical(within, folder)
    }
  }

  Turn { catalog, lock } = take_turn(folder, is_shared: false)
  catalog.fail_if_linked(folder)
  folder.sync()
  WritingTurn { folder, draft: copy catalog, catalog, lock }
}

// The folder's handle follows no symbolic link, so none is read or written through. But a live file
// that's a link may lead to another region's, so it stops even a change that wouldn't open it.
fn Catalog.fail_if_linked(self, folder: io.Folder) {
  // A listing gives each file's kind, which is several times quicker than asking for each.
  file_trees.walk_in(folder, entry => {
    name = entry.name.utf8_lossy()
    if entry.event is :failed(reason) { fail folder.error(name, reason) }
    if entry.event is :found(:link)
        and region_file.parse_file_name(name) is some((id, generation))
        and @regions.get(id)?.generation == generation {
      fail folder.error(name, :link)
    }

    :skip
  })
}

// The region was opened with the head that the catalog has for it, or is empty if there's none.
pub spec fn WritingTurn.has_committed(self, region: Region) -> Bool {
  identical(region.folder, @folder) and region.head == @catalog.regions.get(region.id)
}

// The catalog names this generation of the region's file.
pub spec fn Catalog.names(self, id: RegionId, generation: Size) -> Bool {
  @regions.get(id) is some(head) and head.generation == generation
}

// Writes the changes into the region's file, and puts its new head in the draft.
pub fn WritingTurn.stage(edit self, take region: Region, changes: Map<Slot, Patch>) {
  // A region only protects what its own head leads to. So a file that the catalog names may only be
  // written through the head that the catalog has for it.
  proved require identical(region.folder, @folder)
  proved require @has_committed(region) or not @catalog.names(region.id, region.generation)

  claim identical(@folder, old @folder) and identical(@catalog, old @catalog)
  claim @draft.strokes == old @draft.strokes and identical(@draft.history, old @draft.history)
  claim Region.stage.calls.size <= 1
  claim before Region.stage(staged, patches) {
    identical(staged, old region) and identical(patches, changes)
  }

  // The draft gets the head that was staged, and keeps every other region's.
  claim if succeeds { Region.stage never failed }
  claim if succeeds {
    any Region.stage(_, _) returned head { @draft.regions.get((old region).id) == head }
  }

  claim every other: RegionId {
    other == (old region).id or @draft.regions.get(other) == (old @draft).regions.get(other)
  }

  id = region.id
  @draft.set_head(id, region.stage(changes))
}

// Makes a region blank in the draft, without reading it. Its file becomes a leftover.
pub fn WritingTurn.give_up(edit self, id: RegionId) {
  claim identical(@folder, old @folder) and identical(@catalog, old @catalog)
  claim if succeeds { not @draft.regions.has(id) }
  claim every other: RegionId {
    other == id or @draft.regions.get(other) == (old @draft).regions.get(other)
  }

  if @catalog.regions.get(id) is some(head) {
    permissions.fail_if_protected(@folder, region_file.file_name(id, head.generation))
  }

  @draft.set_head(id, none)
}

// A writer for the next stroke's file. It takes `edit` only so that the writer borrows the folder,
// and not the whole turn.
pub fn WritingTurn.next_stroke_file(edit self) -> Writer {
  claim identical(result.folder, @folder) and result.number == @catalog.strokes + 1
  claim not @catalog.keeps(result.number)

  number = @catalog.strokes + 1
  if @catalog.history is some(history) and history.keeps(number) {
    panic("no stroke number is used twice")
  }

  Writer(@folder, number, permissions_of: file_name)
}

// Counts a stroke in the draft. One with no entry can't be undone, so it empties the history.
pub fn WritingTurn.count_stroke(edit self, entry: Entry?) {
  claim identical(@draft, Catalog {
    ..old @draft,
    strokes: old @draft.strokes + 1,
    history: @draft.history,
  })

  claim @draft.history is some(history)
    and history.standing == history.kept.size
    and history.kept.last() == entry
  claim if entry is some(added) and (old @draft).history is some(before) {
    @draft.history is some(after) and after.has_added(before, added)
  }

  @draft.strokes += 1
  if entry is none or @draft.history is none { @draft.history = History() }
  if entry is some(added) and edit @draft.history is some(history) { history.add(added) }
}

// Marks strokes as undone or redone in the draft, and returns them in that order.
pub fn WritingTurn.travel(edit self, direction: Direction, count: Int) -> List<Entry> {
  require count > 0

  // It changes nothing but how many strokes stand, so it takes no number and forgets nothing.
  claim identical(@folder, old @folder) and identical(@catalog, old @catalog)
  claim identical(@draft, Catalog { ..old @draft, history: @draft.history })
  claim if succeeds {
    (old @draft).history is some(before)
      and @draft.history is some(after)
      and after.has_traveled(before, direction, count, result)
  }

  var history = @draft.intact_history(@folder)
  strokes = history.travel(direction, count)
  @draft.history = history
  strokes
}

// Drops the oldest strokes from the draft's history, and returns them.
pub fn WritingTurn.forget(edit self, count: Int) -> History {
  require count > 0

  // It changes nothing but the history.
  claim identical(@folder, old @folder) and identical(@catalog, old @catalog)
  claim identical(@draft, Catalog { ..old @draft, history: @draft.history })
  claim if succeeds {
    (old @draft).history is some(before)
      and @draft.history is some(after)
      and after.has_forgotten(before, count, result)
  }

  var history = @draft.intact_history(@folder)
  forgotten = history.forget(count)
  @draft.history = history
  forgotten
}

// Makes all that has been staged live, at once.
pub fn WritingTurn.commit(edit self) {
  claim commit.calls.size <= 1
  claim before commit(folder, saved) {
    identical(folder, old @folder) and identical(saved, old @draft)
  }

  claim if succeeds { commit returned _ and identical(@catalog, old @draft) }
  claim identical(@folder, old @folder) and identical(@draft, old @draft)

  commit(@folder, @draft)
  @catalog = copy @draft
}

pub fn fail_if_missing(folder: io.Folder) {
  if not folder.exists(file_name) { fail FolderError.no_map }
}

fn take_turn(folder: io.Folder, is_shared: Bool) -> Turn {
  // The catalog is read under the lock that's returned with it.
  claim before io.Folder.read(_, _, _) { io.Folder.lock(shared: is_shared) returned _ }
  claim io.Folder.lock.calls.size <= 1
  claim before io.Folder.lock(locked, _, _) { identical(locked, folder) }
  claim if succeeds {
    any io.Folder.lock(_, _, _) returned lock { identical(result.lock, lock) }
  }

  claim if succeeds {
    any io.Folder.read(from, name, _) returned saved {
      identical(from, folder)
        and name == file_name
        and identical(decode(saved), some(result.catalog))
    }
  }

  fail_if_missing(folder)
  lock = folder.lock(shared: is_shared)
  catalog = decode(folder.read(file_name))
    else fail DamagedCatalog { file: folder.name_of(file_name) }
  Turn { catalog, lock }
}

// The catalog is durable when this returns.
fn commit(folder: io.Folder, catalog: Catalog) {
  claim if succeeds { io.Folder.save(durable: true) returned _ }
  claim before io.Folder.save(to, name, saved, _, _) {
    identical(to, folder) and name == file_name and saved == encode(catalog)
  }

  claim never uses files except [io.Folder.save]

  folder.save(file_name, encode(catalog)) catch e {
    if e.reason is :other { fail Unconfirmed { cause: e } }
    fail e
  }
}

fn encode(catalog: Catalog) -> List<u8> {
  ground = seal(bytes.encode(Ground { strokes: catalog.strokes, regions: catalog.regions }))
  var saved = concat([signature, u64(ground.size).le_bytes(), ground])
  if catalog.history is some(history) { saved.extend(seal(bytes.encode(history))) }
  saved
}

fn decode(saved: [u8]) -> Catalog? {
  if saved.strip_prefix(first_signature) is some(ground) { return decode_ground(ground, History()) }
  rest = try saved.strip_prefix(signature)
  size = try Size.of(try rest.le64(0))
  ground = try rest.slice(8, 8 + size)
  decode_ground(ground, decode_history(rest[8 + size..]))
}

fn decode_ground(sealed: [u8], take history: History?) -> Catalog? {
  Ground { strokes, regions } = try bytes.try_decode<Ground>(try unseal(sealed))
  Catalog { strokes, regions, history }
}

fn decode_history(sealed: [u8]) -> History? { bytes.try_decode<History>(try unseal(sealed)) }

fn seal(body: [u8]) -> List<u8> { concat([crc.crc32c(0, body).le_bytes(), body]) }

fn unseal(sealed: [u8]) -> [u8]? {
  checksum = try sealed.le32(0)
  if crc.crc32c(0, sealed[4..]) == checksum { sealed[4..] } else { none }
}

// A catalog reads back from its bytes as it was.
pub proof fn a_catalog_reads_back(catalog: Catalog) { claim decode(encode(catalog)) == catalog }
