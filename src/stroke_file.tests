import file_details
import ./helpers { disk_with_folder }
import ./map_folder

const id = RegionId { x: -2, y: 3 }

with Fs, Disk, FileInfo, FileControl = disk_with_folder()

// Patches that have walls in these columns.
fn striped(columns_by_slot: Map<Slot, u32>) -> Map<Slot, Patch> {
  var patches = Map<Slot, Patch>()
  for slot, columns in columns_by_slot {
    patches.get_or_insert(slot, Patch.blank()).paint([columns; 32], '#')
  }

  patches
}

data Stripes { before: Map<Slot, u32>, after: Map<Slot, u32> }

test "a stroke's patches read back, even after a power cut" (regions: Map<RegionId, Stripes>) {
  folder = map_folder.open("map")
  var writer = Writer(folder, 7, "catalog")
  for region, stripes in regions {
    writer.add(region, striped(stripes.before), striped(stripes.after))
  }

  index = writer.finish()
  Disk.restart(0)

  file = StrokeFile.open(map_folder.open("map"), "map", 7, index)
  expect file.regions() == regions.keys()
  expect regions.has(id) or file.patches(id, :before).is_empty()
  for region, stripes in regions {
    expect file.patches(region, :before) == striped(stripes.before)
    expect file.patches(region, :after) == striped(stripes.after)
  }
}

fn write_one_patch() -> Blob {
  folder = map_folder.open("map")
  var writer = Writer(folder, 7, "catalog")
  writer.add(id, striped(Map.of_pairs([(5, 0)])), striped(Map.of_pairs([(5, 0xffff_ffff)])))
  writer.finish()
}

fn read_both_sides(index: Blob) {
  file = StrokeFile.open(map_folder.open("map"), "map", 7, index)
  for side in Side.all { _ = file.patches(id, side) }
}

test "damage to any byte is reported, and so is a file that's cut short" {
  index = write_one_patch()
  saved = io.read("map/stroke.7")
  for at in 0..saved.size {
    for changed in [concat([saved[..at], [saved[at] ^ 1], saved[at + 1..]]), copy saved[..at]] {
      io.save("map/stroke.7", changed)
      expect read_both_sides(index) fails DamagedStroke { .. }
    }
  }
}

test "a failed stroke's file is replaced, and its other name keeps its bytes" {
  io.save("map/other", "left over")
  file_details.chmod("map/other", 0o444)
  file_details.make_hard_link("map/other", "map/stroke.7")
  read_both_sides(write_one_patch())
  expect io.read_text("map/other") == "left over"
}

test "a stroke's file is still read if it has become a symbolic link" {
  index = write_one_patch()
  io.rename("map/stroke.7", "map/twin")
  file_details.make_symlink("twin", "map/stroke.7")
  read_both_sides(index)
}

test "a private map's stroke is private too" {
  file_details.chmod("map/catalog", 0o600)
  _ = write_one_patch()
  expect file_details.metadata("map/stroke.7", follow: true)?.mode == 0o600
}

test "only a stroke's own name is taken for its file" {
  expect parse_file_name("stroke.12") == 12
  expect parse_file_name(each("stroke.012", "stroke.+1", "stroke.-1", "stroke.1.bak", "stroke."))
    is none
}
