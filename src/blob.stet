// A checked run of bytes. Region files and strokes' files are both made of these.
import crc
import io
import ./space { Extent }

// Some bytes in a file. Their checksum is kept by whatever points to them, so stale bytes are
// caught as well as damaged ones.
pub data Blob { extent: Extent, checksum: u32 }

pub fn Blob.of(contents: [u8], extent: Extent) -> Blob {
  Blob { extent, checksum: crc.crc32c(0, contents) }
}

// Returns none if it's damaged.
pub fn read_blob(file: io.File, blob: Blob) -> List<u8>? {
  claim if succeeds and result is some(contents) { crc.crc32c(0, contents) == blob.checksum }
  claim every saved: List<u8> {
    if succeeds and result is some(contents) and io.holds(file.name, saved) {
      blob.is_intact_in(saved) and contents == blob.bytes_in(saved)
    }
  }

  contents = try file.read_exact(blob.extent.at, blob.extent.size)
  if crc.crc32c(0, contents) == blob.checksum { contents } else { none }
}

pub spec fn Blob.is_intact_in(self, file: [u8]) -> Bool {
  @bytes_in(file).size == @extent.size and crc.crc32c_of(0, @bytes_in(file)) == @checksum
}

pub spec fn Blob.bytes_in(self, file: [u8]) -> [u8] {
  end = @extent.at + @extent.size
  if end <= file.size { file[@extent.at..end] } else { [] }
}
