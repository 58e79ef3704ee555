// A stroke's file, which has each patch that the stroke changed, as it was before and after. It's
// written once and never changed, so linked copies of a map can share it.
//
// It holds each region's patches in turn, and then an index of them. Only the history says where
// the index is.
import bytes { Bytes }
import io
import ./blob { Blob, read_blob }
import ./grid { RegionId, Slot }
import ./patch { Patch }
import ./space { Extent }

pub type Side = before | after

data Index { regions: Map<RegionId, Sides> }
Index is Bytes { is_saved = true }

data Sides { before: Blob, after: Blob }

// One side of a region's changes. Unlike in a region file, a blank patch has an entry.
data Packed { patches: Map<Slot, List<u8>> }
Packed is Bytes { is_saved = true }

pub data DamagedStroke { file: Text }

pub DamagedStroke is Shown {
  fn text(self) -> LogLine {
    "{@file} is damaged, so that stroke can't be undone or redone"
  }
}

fn file_name(number: Size) -> Text { "stroke.{number}" }

// Accepts only the exact spelling that `file_name` gives, so nobody's own file is taken for one.
pub fn parse_file_name(name: Str) -> Size? {
  digits = try name.strip_prefix("stroke.")
  number = try Size.of(try digits.to_int())
  if file_name(number) == name { number } else { none }
}

// No two strokes share a file.
pub proof fn each_stroke_has_its_own_file(a: Size, b: Size) {
  claim if file_name(a) == file_name(b) { a == b }
}

// This needs no sync, since a file that a power cut brings back is only a leftover.
pub fn remove_file(folder: io.Folder, number: Size) {
  claim before io.Folder.remove(from, removed, _) {
    identical(from, folder) and removed == file_name(number)
  }

  claim never uses files except [io.Folder.remove]

  folder.remove(file_name(number), durable: false)
}

// Writes a region at a time, so that a large stroke's patches are never all in memory.
pub type Writer {
  pub readonly folder: read io.Folder,
  pub readonly number: Size,
  permissions_of: Text,  // The name of another file in the folder.
  file: io.File?,  // It's made by the first write, so a stroke that changes nothing leaves none.
  index: Index,
}
  claim if @file is some(file) { file.name == @folder.name_of(file_name(@number)) }

pub fn Writer.new(folder: io.Folder, number: Size, permissions_of: Str) -> Writer {
  Writer { folder, number, permissions_of, file: none, index: Index { regions: Map() } }
}

pub fn Writer.add(edit self, id: RegionId, before: Map<Slot, Patch>, after: Map<Slot, Patch>) {
  claim identical(@folder, old @folder) and @number == old @number
  claim never uses files except [Writer.append]

  sides = Sides { before: @append(encode(before)), after: @append(encode(after)) }
  @index.regions[id] = sides
}

// Returns where the index is. The file and its name are durable by then.
pub fn Writer.finish(take self) -> Blob {
  claim never uses files except [Writer.append, io.File.sync, io.Folder.sync]
  claim before Writer.append(_, _) { io.File.sync never called }
  claim if succeeds {
    if (old @folder).name_of(file_name(old @number)) returns name {
      any io.File.sync(file) returned _ { file.name == name }
    }
  }

  claim if succeeds {
    any io.Folder.sync(synced, name) returned _ { identical(synced, old @folder) and name == "" }
  }

  index = @append(bytes.encode(@index))
  file = @file else panic("it has just been written to")
  file.sync()
  @folder.sync()
  index
}

fn Writer.append(edit self, contents: [u8]) -> Blob {
  // It touches just its own stroke's file, and can have opened that only by creating it.
  claim identical(@folder, old @folder) and @number == old @number
  claim never uses files except [files.read, remove_file, io.Folder.create_new, io.File.add]
  claim before remove_file(folder, number) {
    identical(folder, old @folder) and number == old @number
  }

  claim before io.Folder.create_new(folder, created, _, _, _) {
    identical(folder, old @folder) and created == file_name(old @number)
  }

  claim before io.File.add(file, _) { file.name == (old @folder).name_of(file_name(old @number)) }

  if @file is none {
    // A stroke that failed may have left a file with this name, and a backup may share it.
    remove_file(@folder, @number)
    @file = @folder.create_new(file_name(@number), replacing: @permissions_of)
  }

  file = @file else panic("it has just been made")
  extent = Extent { at: file.size(), size: contents.size }
  file.add(contents)
  Blob.of(contents, extent)
}

fn encode(patches: Map<Slot, Patch>) -> List<u8> { bytes.encode(pack(patches)) }

fn decode(encoded: [u8]) -> Map<Slot, Patch>? { unpack(try bytes.try_decode<Packed>(encoded)) }

fn pack(patches: Map<Slot, Patch>) -> Packed {
  claim result.stands_for(patches)

  var packed = Map<Slot, List<u8>>()
  for slot, patch in patches { packed[slot] = patch.pack() }
  Packed { patches: packed }
}

fn unpack(saved: Packed) -> Map<Slot, Patch>? {
  claim every original: Map<Slot, Patch> {
    if saved.stands_for(original) { result == original }
  }

  var patches = Map<Slot, Patch>()
  for slot, packed in saved.patches {
    invariant every other, _ in patches { saved.patches.has(other) }
    invariant every original: Map<Slot, Patch> {
      if saved.stands_for(original) {
        every other, patch in original { _rest.has(other) or patches.get(other) == patch }
      }
    }

    patches[slot] = try Patch.unpack(packed)
  }

  patches
}

spec fn Packed.stands_for(self, patches: Map<Slot, Patch>) -> Bool {
  (every slot, _ in @patches { patches.has(slot) }) and every slot, patch in patches {
    @patches.get(slot) is some(packed) and patch.is_packed_as(packed)
  }
}

// A region's patches read back from their bytes as they were.
pub proof fn patches_read_back(patches: Map<Slot, Patch>) {
  claim decode(encode(patches)) == patches
}

pub type StrokeFile { file: io.File, index: Index }

// A stroke's file may be a symbolic link, which only the folder's `path` can follow. Should that
// lead into another map by now, the checksums still let nothing through but this stroke's bytes.
pub fn StrokeFile.open(folder: io.Folder, path: Path, number: Size, index_at: Blob) -> StrokeFile {
  name = file_name(number)
  file = folder.open(name) catch io.Error { reason: :link, .. } { io.open("{path}/{name}") }
  encoded = read_blob(file, index_at) else fail damaged(file)
  index = bytes.try_decode<Index>(encoded) else fail damaged(file)
  StrokeFile { file, index }
}

pub fn StrokeFile.regions(self) -> List<RegionId> { @index.regions.keys() }

// The patches that the stroke changed in a region, if any.
pub fn StrokeFile.patches(self, id: RegionId, side: Side) -> Map<Slot, Patch> {
  sides = @index.regions.get(id) else return Map()
  blob = if side is :before { sides.before } else { sides.after }
  encoded = read_blob(@file, blob) else fail damaged(@file)
  decode(encoded) else fail damaged(@file)
}

fn damaged(file: io.File) -> DamagedStroke { DamagedStroke { file: file.name } }
