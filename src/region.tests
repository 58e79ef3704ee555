import ./helpers { disk_with_folder }
import ./map_folder

const id = RegionId { x: -2, y: 3 }
const path = "map/region.-2.3.0"

with Fs, Disk, FileInfo, FileControl = disk_with_folder()

// A patch with walls in these columns. The more stripes it has, the more bytes it takes.
fn striped(columns: u32) -> Patch {
  var patch = Patch.blank()
  patch.paint([columns; 32], '#')
  patch
}

fn region_at(folder: io.Folder, head: Head?) -> Region {
  if head is some(committed) {
    Region.open(folder, id, committed)
  } else {
    Region.empty(folder, id)
  }
}

fn stage_one(head: Head?, slot: Slot, columns: u32) -> Head? {
  folder = map_folder.open("map")
  region_at(folder, head).stage(Map.of_pairs([(slot, striped(columns))]))
}

fn expect_stripes(head: Head?, stripes: [u32]) {
  folder = map_folder.open("map")
  region = region_at(folder, head)
  for slot, columns in stripes { expect region.patch(slot) == striped(columns) }
}

type FirstSlots = Int where 0 <= it < 4
data Change { slot: FirstSlots, columns: u32, is_committed: Bool }

test "the old and the new region are both whole after a change is staged" (changes: List<Change>) {
  var head: Head? = none, stripes = [u32(0); 4]
  for change in changes {
    var changed = stripes
    changed[change.slot] = change.columns
    staged = stage_one(head, change.slot, change.columns)
    expect_stripes(head, stripes)
    expect_stripes(staged, changed)
    if change.is_committed { (head, stripes) = (staged, changed) }
  }
}

test "a replaced patch's space is used again, once its replacement is committed" {
  var head: Head? = none
  for turn in 0..20 { head = stage_one(head, 7, u32(0x5555_5555) << (turn % 2)) }
  expect 2 * 1024 < io.read(path).size < 3 * 1024
}

test "only the changed patch and the directory are written" {
  head = stage_one(stage_one(none, 0, 0x5555_5555), 1, 0x5555_5555)
  earlier = Disk.write_at.calls.size
  staged = try stage_one(head, 1, u32.max_value())
  written = Disk.write_at.calls[earlier..].map(call => call.args.data.size)
  expect written == [9, staged.directory.extent.size]
}

test "a region whose last patch is erased has no head" {
  expect stage_one(stage_one(none, 0, 1), 0, 0) is none
}

fn first_patch(head: Head) -> Patch {
  folder = map_folder.open("map")
  region_at(folder, head).patch(0)
}

test "damage to any byte is reported, and so is a file that's cut short" {
  head = try stage_one(none, 0, 1)
  saved = io.read(path)
  expect head.live_bytes == saved.size
  for at in 0..saved.size {
    for damaged in [concat([saved[..at], [saved[at] ^ 1], saved[at + 1..]]), copy saved[..at]] {
      io.save(path, damaged)
      expect first_patch(head) fails Damaged { .. }
    }
  }
}
