// The catalog says which file and which directory are live for each region. Replacing it, by a
// rename, is the one step that commits a change, however many regions that touched.
//
// The file is a signature, the size of the next part, the Ground and then the History. Those two
// each start with their own CRC-32C, so that damage to the history doesn't cost the map.
import bytes { Bytes }
import crc
import io
import ./grid { RegionId }
import ./history { History }
import ./map_folder { FolderError }
import ./region { Head, Region }

pub const file_name = "catalog"
const signature = "campaign map 2\n"

// Earlier builds wrote this, and then just the Ground.
const first_signature = "campaign map\n"

pub data Catalog {
  strokes: Size = 0,                     // How many have landed.
  regions: Map<RegionId, Head> = Map(),  // A blank region has no entry.
  history: History? = History(),         // This is none if it's damaged.
}

// All of a catalog but its history.
data Ground { strokes: Size = 0, regions: Map<RegionId, Head> = Map() }

Ground is Bytes { is_saved = true }

pub fn Catalog.set_head(edit self, id: RegionId, staged: Head?) {
  if staged is some(head) { @regions[id] = head } else { _ = @regions.swap_remove(id) }
}

pub data DamagedCatalog { file: Text }

pub DamagedCatalog is Shown {
  fn text(self) -> LogLine { "{@file} is damaged" }
}

pub data DamagedHistory { file: Text }

pub DamagedHistory is Shown {
  fn text(self) -> LogLine {
    "{@file} has a damaged history; the next stroke will start a new one"
  }
}

pub fn Catalog.intact_history(self, folder: io.Folder) -> History {
  @history else fail DamagedHistory { file: folder.name_of(file_name) }
}

// The catalog names this generation of the region's file.
pub spec fn Catalog.names(self, id: RegionId, generation: Size) -> Bool {
  @regions.get(id) is some(head) and head.generation == generation
}

// Any other generation's file is a leftover.
pub fn Catalog.is_live(self, id: RegionId, generation: Size) -> Bool {
  claim result == @names(id, generation)

  @regions.get(id)?.generation == generation
}

// The history needs this stroke's file.
pub spec fn Catalog.keeps(self, number: Int) -> Bool {
  @history is some(history) and any entry in history.kept { entry.number == number }
}

// Opens a region as the catalog has it. One that has no entry is blank.
pub fn open_region(folder: io.Folder, committed: Catalog, id: RegionId) -> Region {
  from folder
  claim if succeeds {
    identical(result.folder, folder)
      and result.id == id
      and result.head == committed.regions.get(id)
  }

  head = committed.regions.get(id) else return Region.empty(folder, id)
  region = Region.open(folder, id, head)
  region.fail_if_cut_short()  // It's then all lost, even the patches that it still has.
  region
}

// The disk failed at the very point of committing, so either catalog may be the live one.
pub data Unconfirmed { cause: io.Error }

pub Unconfirmed is Shown {
  fn text(self) -> LogLine { "the change may or may not have landed: {@cause}" }
}

pub fn fail_if_missing(folder: io.Folder) {
  if not folder.exists(file_name) { fail FolderError.no_map }
}

pub fn load(folder: io.Folder) -> Catalog {
  claim if succeeds {
    any io.Folder.read(from, name, _) returned saved {
      identical(from, folder) and name == file_name and identical(decode(saved), some(result))
    }
  }

  decode(folder.read(file_name)) else fail DamagedCatalog { file: folder.name_of(file_name) }
}

// The catalog is durable when this returns. Only a WritingTurn may call it.
pub fn commit(folder: io.Folder, catalog: Catalog) {
  claim if succeeds { io.Folder.save(durable: true) returned _ }
  claim before io.Folder.save(to, name, saved, _, _) {
    identical(to, folder) and name == file_name and saved == encode(catalog)
  }

  claim never uses files except [io.Folder.save]

  folder.save(file_name, encode(catalog)) catch e {
    if e.reason is :other { fail Unconfirmed { cause: e } }
    fail e
  }
}

fn encode(catalog: Catalog) -> List<u8> {
  ground = seal(bytes.encode(Ground { strokes: catalog.strokes, regions: catalog.regions }))
  var saved = concat([signature, u64(ground.size).le_bytes(), ground])
  if catalog.history is some(history) { saved.extend(seal(bytes.encode(history))) }
  saved
}

fn decode(saved: [u8]) -> Catalog? {
  if saved.strip_prefix(first_signature) is some(ground) { return decode_ground(ground, History()) }
  rest = try saved.strip_prefix(signature)
  size = try Size.of(try rest.le64(0))
  ground = try rest.slice(8, 8 + size)
  decode_ground(ground, decode_history(rest[8 + size..]))
}

fn decode_ground(sealed: [u8], take history: History?) -> Catalog? {
  Ground { strokes, regions } = try bytes.try_decode<Ground>(try unseal(sealed))
  Catalog { strokes, regions, history }
}

fn decode_history(sealed: [u8]) -> History? { bytes.try_decode<History>(try unseal(sealed)) }

fn seal(body: [u8]) -> List<u8> { concat([crc.crc32c(0, body).le_bytes(), body]) }

fn unseal(sealed: [u8]) -> [u8]? {
  checksum = try sealed.le32(0)
  if crc.crc32c(0, sealed[4..]) == checksum { sealed[4..] } else { none }
}

// A catalog reads back from its bytes as it was.
pub proof fn a_catalog_reads_back(catalog: Catalog) { claim decode(encode(catalog)) == catalog }
