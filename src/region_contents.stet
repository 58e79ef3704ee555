// What a region file's bytes mean, for claims. Here `file` is all of a file's bytes.
part of region

// Going by this head, the file has this patch in this slot. With no head, every slot is blank.
pub spec fn stores(file: [u8], head: Head?, slot: Slot, patch: Patch) -> Bool {
  live = head else return patch.has_no_paint()
  any directory: Directory {
    live.leads_to(file, directory) and has_patch(file, directory.patches, slot, patch)
  }
}

spec fn Head.leads_to(self, file: [u8], directory: Directory) -> Bool {
  @directory.is_intact_in(file) and bytes.spells(@directory.bytes_in(file), directory)
}

spec fn Head.counts_live_bytes(self, file: [u8]) -> Bool {
  any directory: Directory {
    @leads_to(file, directory)
      and @live_bytes
        == @directory.extent.size + directory.patches.values().sum(blob => blob.extent.size)
  }
}

spec fn has_patch(file: [u8], patches: Map<Slot, Blob>, slot: Slot, patch: Patch) -> Bool {
  blob = patches.get(slot) else return patch.has_no_paint()
  blob.is_intact_in(file) and patch.is_packed_as(blob.bytes_in(file))
}

// The region's directory is the one that its head leads to in the file, if that leads to any.
pub spec fn Region.was_read_from(self, file: [u8]) -> Bool {
  head = @head else return true
  every directory: Directory {
    if head.leads_to(file, directory) { @directory.patches == directory.patches }
  }
}

// The file has all that has been written, in the places where it was written.
pub spec fn has_all_writes(file: [u8]) -> Bool {
  every io.File.write_at(_, at, contents) returned _ {
    0 <= at and at + contents.size <= file.size and file[at..at + contents.size] == contents
  }
}
