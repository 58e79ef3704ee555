// A region file. It holds packed patches and a directory of them, in any order and with gaps
// between. It has no header to overwrite: only the catalog says where the live directory is.
//
// This file reads one, and region_staging.stet writes one.
part region_contents, region_staging

import bytes { Bytes }
import file_details
import io
import ./blob { Blob, read_blob }
import ./grid { Area, RegionId, Slot }
import ./patch { Patch }
import ./permissions
import ./region_file { file_name, unused_generation }
import ./space { Extent, Space }

// A blank patch has no entry.
data Directory { patches: Map<Slot, Blob> }
Directory is Bytes { is_saved = true }

// What the catalog knows of a region.
pub data Head {
  generation: Size,  // This is part of the file's name, and goes up when the file is copied.
  directory: Blob,
  live_bytes: Size,  // The directory and its patches. The rest of the file is waste.
}

// The lost ground is the whole region if its file is missing or cut short, or its directory is
// damaged. Otherwise it's one patch.
pub data Damaged { file: Text, ground: Area, is_missing: Bool = false }

pub Damaged is Shown {
  fn text(self) -> LogLine {
    problem: LogLine = if @is_missing {
      "{io.Error { path: @file, reason: :missing }}"
    } else {
      "{@file} is damaged"
    }

    "{problem}; the lost ground is {@ground}"
  }
}

// One file of a region, as a head describes it. A file that's yet to be written has no head, and
// nothing in it is live.
pub type Region {
  pub readonly folder: read io.Folder,
  pub readonly id: RegionId,
  pub readonly generation: Size,
  pub readonly head: Head?,
  replaces: Size?,  // The generation whose place it will take, if it's tidying's copy.
  file: io.File?,
  directory: Directory,
}
  claim if @head is some(head) {
    head.generation == @generation
  } else {
    @file is none and @directory.patches.is_empty()
  }

// A blank region, which will start at generation 0.
pub fn Region.empty(folder: io.Folder, id: RegionId) -> Region {
  directory = Directory { patches: Map() }
  Region { folder, id, generation: 0, head: none, replaces: none, file: none, directory }
}

// The next generation of a saved region, with nothing in it yet. Its file will get the permissions
// of the one that it replaces.
pub fn Region.replacement(folder: io.Folder, id: RegionId, replaced: Head) -> Region {
  Region {
    ..Region.empty(folder, id),
    generation: replaced.generation + 1,
    replaces: replaced.generation,
  }
}

pub fn Region.open(folder: io.Folder, id: RegionId, head: Head) -> Region {
  claim if succeeds {
    identical(result.folder, folder) and result.id == id and result.head == head
  }

  // It has the directory that the head leads to, in the file of that generation.
  claim never uses files except [files.read]
  claim if succeeds { result.is_named(result.source_name()) }
  claim every file: List<u8> {
    if succeeds and io.holds(result.source_name(), file) { result.was_read_from(file) }
  }

  name = file_name(id, head.generation)
  file = folder.open(name) catch io.Error { reason: :missing, .. } {
    fail Damaged { file: folder.name_of(name), ground: id.area(), is_missing: true }
  }

  encoded = read_blob(file, head.directory) else fail lost_region(file, id)
  directory = bytes.try_decode<Directory>(encoded) else fail lost_region(file, id)
  Region { folder, id, generation: head.generation, head, replaces: none, file, directory }
}

fn lost_region(file: io.File, id: RegionId) -> Damaged {
  Damaged { file: file.name, ground: id.area() }
}

pub spec fn Region.is_named(self, name: Str) -> Bool {
  name == @folder.name_of(file_name(@id, @generation))
}

// The name of the file that it reads.
pub spec fn Region.source_name(self) -> Str {
  if @file is some(file) { file.name } else { "" }
}

pub fn Region.fail_if_cut_short(self) { _ = @file_size() }

// Fails if the file has lost any byte of a live patch or of the directory.
pub fn Region.file_size(self) -> Size {
  claim never uses files except [files.read]
  claim if succeeds and @file is not none {
    every to: Int { @is_vacant(result, to) }
  }

  file = @file else return 0
  size = file.size()
  if size < @vacant_space().end { fail lost_region(file, @id) }
  size
}

pub fn Region.slots(self) -> List<Slot> { @directory.patches.keys() }

pub fn Region.patch(self, slot: Slot) -> Patch {
  // It gives the patch that the file stores in that slot.
  claim never uses files except [files.read]
  claim every file: List<u8> {
    every stored: Patch {
      if succeeds and io.holds(@source_name(), file) and @was_read_from(file) {
        if stores(file, @head, slot, stored) { result == stored }
      }
    }
  }

  blob = @directory.patches.get(slot) else return Patch.blank()
  file = @file else panic("a region that has patches was opened from a file")
  if read_blob(file, blob) is some(packed) and Patch.unpack(packed) is some(patch) { return patch }

  @fail_if_cut_short()  // More than this patch would then be lost.
  fail Damaged { file: file.name, ground: @id.patch(slot).area() }
}

// The patches that aren't blank, in the order of their slots.
pub fn Region.patches(self) -> Map<Slot, Patch> {
  claim never uses files except [files.read]
  claim every file: List<u8>, slot: Slot, stored: Patch {
    if succeeds and io.holds(@source_name(), file) and @was_read_from(file) {
      if stores(file, @head, slot, stored) {
        if result.get(slot) is some(patch) { patch == stored } else { stored.has_no_paint() }
      }
    }
  }

  slots = @slots().sorted()
  var patches = Map<Slot, Patch>()
  for done, next in slots {
    invariant every i in 0..done { patches.has(slots[i]) }
    invariant every file: List<u8>, slot: Slot, stored: Patch {
      if io.holds(@source_name(), file)
          and @was_read_from(file)
          and stores(file, @head, slot, stored) {
        patches.get(slot) is not some(patch) or patch == stored
      }
    }

    patches[next] = @patch(next)
  }

  patches
}

fn Region.vacant_space(self) -> Space {
  claim @is_protected_by(result)

  var live = @directory.patches.values().map(blob => blob.extent)
  if @head is some(head) { live.push(head.directory.extent) }
  Space.around(live)
}

spec fn Region.is_protected_by(self, space: Space) -> Bool {
  (every _, blob in @directory.patches { space.protects(blob.extent) })
    and (@head is not some(head) or space.protects(head.directory.extent))
}

// No live patch or directory has a byte in `from..to`.
spec fn Region.is_vacant(self, from: Int, to: Int) -> Bool {
  (every _, blob in @directory.patches { misses(blob.extent, from, to) })
    and (@head is not some(head) or misses(head.directory.extent, from, to))
}

spec fn misses(extent: Extent, from: Int, to: Int) -> Bool {
  extent.at + extent.size <= from or to <= extent.at
}
