// The names of regions' files. Each copy of a region's file is a later generation, with a new name.
import io
import ./grid { RegionId }

pub fn file_name(id: RegionId, generation: Size) -> Text { "region.{id.x}.{id.y}.{generation}" }

// Accepts only the exact spelling that `file_name` gives, so nobody's own file is taken for one.
pub fn parse_file_name(name: Str) -> (RegionId, Size)? {
  [_, x, y, number] = name.split('.').list() else return none
  id = RegionId { x: try x.to_int(), y: try y.to_int() }
  generation = try Size.of(try number.to_int())
  if file_name(id, generation) == name { (id, generation) } else { none }
}

// No two regions or generations share a file.
pub proof fn each_file_has_its_own_name(
  a: RegionId,
  b: RegionId,
  a_generation: Size,
  b_generation: Size,
) {
  claim if file_name(a, a_generation) == file_name(b, b_generation) {
    a == b and a_generation == b_generation
  }
}

// The first generation after this one that has no file.
pub fn unused_generation(folder: io.Folder, id: RegionId, after: Size) -> Size {
  claim if succeeds { result > after }

  var generation: Size = after + 1
  while folder.exists(file_name(id, generation)) { generation += 1 }
  generation
}

// This needs no sync, since a file that a power cut brings back is only a leftover.
pub fn remove_file(folder: io.Folder, id: RegionId, generation: Size) {
  claim before io.Folder.remove(from, removed, _) {
    identical(from, folder) and removed == file_name(id, generation)
  }

  claim never uses files except [io.Folder.remove]

  folder.remove(file_name(id, generation), durable: false)
}
