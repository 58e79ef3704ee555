// The catalog says which file and which directory are live for each region. Replacing it, by a
// rename, is the one step that commits a change, however many regions that touched.
//
// The file is a signature, then the CRC-32C of the rest, and then the encoded Catalog.
import bytes { Bytes }
import crc
import file_trees
import io
import ./grid { RegionId }
import ./region { Damaged, Head }

const signature = "campaign map\n"

pub data Catalog {
  strokes: Size = 0,                     // How many have landed.
  regions: Map<RegionId, Head> = Map(),  // A blank region has no entry.
}

Catalog is Bytes { is_saved = true }

pub fn Catalog.set_head(edit self, id: RegionId, staged: Head?) {
  if staged is some(head) { @regions[id] = head } else { _ = @regions.swap_remove(id) }
}

pub type FolderError = no_map | not_empty

pub FolderError is Shown {
  fn text(self) -> LogLine {
    match self {
      :no_map => "there's no map in that folder (`new` starts one)"
      :not_empty => "a new map needs an empty folder"
    }
  }
}

// The disk failed at the very point of committing, so either catalog may be the live one.
pub data Unconfirmed { cause: io.Error }

pub Unconfirmed is Shown {
  fn text(self) -> LogLine { "the change may or may not have landed: {@cause}" }
}

// It refuses a folder with files in it, since they may be the regions of a map that has lost its
// catalog, and tidying would then take them for leftovers.
pub fn create(folder: Path) {
  io.make_folders(folder)
  _lock = io.lock("{folder}/")
  if not io.list_names(folder).all(name => file_trees.is_unfinished(name)) {
    fail FolderError.not_empty
  }

  commit(folder, Catalog {})
}

// The catalog, and the lock that keeps it current.
pub type Turn { pub readonly catalog: Catalog, lock: io.Lock }

// A reader keeps writers out, since two strokes could otherwise reuse the space that it's reading.
pub fn begin_reading(folder: Path) -> Turn { take_turn(folder, is_shared: true) }

// The last run may have been killed between its rename and its sync. A power cut could then bring
// the older catalog back, so the space that it points to isn't vacant until the folder is synced.
pub fn begin_writing(folder: Path) -> Turn {
  claim if succeeds { io.sync returned _ }

  turn = take_turn(folder, is_shared: false)
  io.sync(folder)
  turn
}

pub fn fail_if_missing(folder: Path) {
  if not io.exists(path(folder)) { fail FolderError.no_map }
}

fn take_turn(folder: Path, is_shared: Bool) -> Turn {
  fail_if_missing(folder)
  lock = io.lock("{folder}/", shared: is_shared)
  catalog = decode(io.read(path(folder))) else fail Damaged { file: path(folder).display() }
  Turn { catalog, lock }
}

// The catalog is durable when this returns.
pub fn commit(folder: Path, catalog: Catalog) {
  claim if succeeds { io.save(durable: true) returned _ }

  io.save(path(folder), encode(catalog)) catch e {
    if e.reason is :other { fail Unconfirmed { cause: e } }
    fail e
  }
}

fn path(folder: Path) -> Path { "{folder}/catalog" }

fn encode(catalog: Catalog) -> List<u8> {
  body = bytes.encode(catalog)
  concat([signature, crc.crc32c(0, body).le_bytes(), body])
}

fn decode(saved: [u8]) -> Catalog? {
  rest = try saved.strip_prefix(signature)
  checksum = try rest.le32(0)
  if crc.crc32c(0, rest[4..]) == checksum { bytes.try_decode<Catalog>(rest[4..]) } else { none }
}
