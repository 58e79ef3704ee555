// Writes changes into a region's file, without disturbing anything that's live there.
part of region

// Writes the changed patches and a new directory into vacant space, and returns the head that would
// commit them. Until that's in the catalog, the region reads as it did. If the region would be all
// blank, it returns none and changes no file, though it may create and remove an empty trial one.
//
// A file that has a second name is left alone, even if it's only a leftover here, since it may be
// live in a copy of the map. The changes then go into a copy of the file.
pub fn Region.stage(take self, changes: Map<Slot, Patch>) -> Head? {
  // It changes no file but its own, or a copy that it makes in a later generation.
  claim before io.Folder.create_new(folder, created, _, _, _) {
    identical(folder, old @folder) and any generation: Size {
      generation >= old @generation and created == file_name(old @id, generation)
    }
  }

  claim before io.File.write_at(file, _, _) { (old self).is_named(file.name) or is_copy(file.name) }
  claim before io.File.resize(file, _) { (old self).is_named(file.name) or is_copy(file.name) }
  claim before Region.copy_linked_file(_, linked) { (old self).is_named(linked.name) }
  claim never uses io.File.add except [Region.copy_linked_file]

  // It removes only a file that it has just created.
  claim before io.Folder.remove(from, removed, _) {
    any io.Folder.create_new(folder, created, _, _, _) returned _ {
      identical(folder, from) and created == removed
    }
  }

  // It never changes a file that has a second name, which may be a backup's.
  claim before io.File.write_at(file, _, _) { has_one_name(file) }
  claim before io.File.resize(file, _) { has_one_name(file) }

  // No write touches a live patch or the live directory, and nor does cutting the file short.
  claim before io.File.write_at(_, at, contents) { (old self).is_vacant(at, at + contents.size) }
  claim before io.File.resize(_, size) {
    every to: Int { (old self).is_vacant(size, to) }
  }

  // Nothing that it writes is then written over or cut off.
  claim before io.File.resize(_, _) { io.File.write_at never called }
  claim before io.File.write_at(_, at, contents) {
    every io.File.write_at(_, other_at, other) returned _ {
      other_at + other.size <= at or at + contents.size <= other_at
    }
  }

  // Afterward, the new head leads to each changed patch, and to what the old head does elsewhere.
  claim if succeeds and result is some(head) {
    every io.File.write_at(file, _, _) returned _ {
      file.name == (old @folder).name_of(file_name(old @id, head.generation))
    }
  }

  claim every file: List<u8> {
    if succeeds and has_all_writes(file) {
      every slot, patch in changes { stores(file, result, slot, patch) }
    }
  }

  claim every file: List<u8>, slot: Slot, patch: Patch {
    if succeeds and has_all_writes(file) and (old self).was_read_from(file) {
      if not changes.has(slot) and stores(file, old @head, slot, patch) {
        stores(file, result, slot, patch)
      }
    }
  }

  claim every file: List<u8> {
    if succeeds and has_all_writes(file) and result is some(head) { head.counts_live_bytes(file) }
  }

  // There's no head to commit until all that was written has been synced.
  claim if succeeds {
    after io.File.write_at(written, _, _) returned _ {
      any io.File.sync(synced) returned _ { synced.name == written.name }
    }
  }

  // A saved region is changed, or even blanked, only if its file may be written.
  claim if succeeds and old @head is not none {
    was_unprotected(file_name(old @id, old @generation))
  }

  // A new file's name is synced too.
  claim before io.Folder.open_to_write(_, _, create, _, durable) {
    durable and (create or old @head is not none)
  }

  claim if succeeds { io.File.write_at never failed }
  claim never uses files except [
    files.read,
    io.Folder.create_new,
    io.Folder.open_to_write,
    io.Folder.remove,
    io.File.add,
    io.File.resize,
    io.File.write_at,
    io.File.sync,
  ]

  var patches = copy @directory.patches
  patches.retain((slot, _) => not changes.has(slot))
  if patches.is_empty() and changes.all((_, patch) => patch.is_blank()) {
    if @head is not none { @fail_if_unerasable() }
    return none
  }

  var space = @vacant_space()
  name = file_name(@id, @generation)
  var file = if @replaces is some(replaced) {
    permissions.open_replacement(@folder, name, file_name(@id, replaced))
  } else {
    @folder.open_to_write(name, create: @file is none)
  }

  var generation = @generation
  if file_details.metadata_of(file).links > 1 { (file, generation) = @copy_linked_file(file) }
  prove file.name == @folder.name_of(file_name(@id, generation))

  // If an earlier run's sync failed, the blocks that it added may lose whatever is written to them
  // until they've been cut off.
  if file.size() > space.end { file.resize(space.end) }

  for slot, patch in changes {
    invariant @is_protected_by(space) and protects_all_writes(space)
    invariant every io.File.write_at(written, _, _) returned _ { written.name == file.name }

    // An unchanged slot keeps its entry, and a changed one has none until its patch is written.
    invariant every other: Slot {
      if not changes.has(other) {
        patches.get(other) == @directory.patches.get(other)
      } else {
        not (_rest.has(other) and patches.has(other))
      }
    }

    invariant every saved: List<u8> {
      if has_all_writes(saved) {
        every other, changed in changes {
          _rest.has(other) or has_patch(saved, patches, other, changed)
        }
      }
    }

    if not patch.is_blank() { patches[slot] = write_blob(file, edit space, patch.pack()) }
  }

  patch_bytes = patches.values().sum(blob => blob.extent.size)
  directory = write_blob(file, edit space, bytes.encode(Directory { patches }))
  file.sync()
  Head { generation, directory, live_bytes: patch_bytes + directory.extent.size }
}

// Blanking a region writes no patch, but is denied as any other change is. Undoing it will start
// again at generation 0, in any file that's left there, so that has to be fit for writing too.
fn Region.fail_if_unerasable(self) {
  first_name = file_name(@id, 0)
  permissions.fail_if_protected(@folder, file_name(@id, @generation))
  if @generation > 0 { permissions.fail_if_protected(@folder, first_name) }

  // If that one has a second name, the undo will have to copy it, so try that on a trial file.
  if file_details.metadata_in(@folder, first_name) is some(first) and first.links > 1 {
    trial = file_name(@id, unused_generation(@folder, @id, after: @generation))
    permissions.fail_if_irreplaceable(@folder, first_name, trial)
  }
}

// Copies the live part of the region's file to a later generation, with the same permissions. The
// bytes aren't unpacked, so a damaged patch doesn't stop it.
fn Region.copy_linked_file(self, linked: io.File) -> (io.File, Size) {
  // The copy starts with every live patch and the directory, each in its old place.
  claim io.File.add.calls.size <= 1
  claim before io.File.add(file, _) { was_created(file) }
  claim every saved: List<u8> {
    if succeeds and io.holds(linked.name, saved) {
      any io.File.add(file, copied) returned _ {
        file.name == result.0.name
          and saved.starts_with(copied)
          and every to: Int { @is_vacant(copied.size, to) }
      }
    }
  }

  claim if succeeds { result.0.name == @folder.name_of(file_name(@id, result.1)) }

  // Its name is synced, as it is for any new file.
  claim before io.Folder.open_to_write(_, _, create, _, durable) { create and durable }

  live = linked.read_exact(0, @vacant_space().end) else fail lost_region(linked, @id)
  generation = unused_generation(@folder, @id, after: @generation)
  replaced = file_name(@id, @generation)
  file = permissions.open_replacement(@folder, file_name(@id, generation), replaced)
  file.add(live)
  (file, generation)
}

fn write_blob(file: io.File, edit space: Space, contents: [u8]) -> Blob {
  extent = space.allocate(contents.size)
  file.write_at(extent.at, contents)
  Blob.of(contents, extent)
}

// None of what has been written is vacant.
spec fn protects_all_writes(space: Space) -> Bool {
  every io.File.write_at(_, at, contents) returned _ {
    0 <= at <= space.end
      and contents.size <= space.end
      and space.protects(Extent { at, size: contents.size })
  }
}

// The file has been found to have no other hard link, or has just been created.
spec fn has_one_name(file: io.File) -> Bool {
  was_created(file) or any file_details.metadata_of<io.File>(examined) returned details {
    examined.name == file.name and details.links <= 1
  }
}

// The file has been opened for writing, or has been found to be missing.
spec fn was_unprotected(name: Str) -> Bool {
  (any io.Folder.open_to_write(_, opened, _, _, _) returned _ { opened == name })
    or any io.Folder.open_to_write(_, opened, _, _, _) failed problem {
      opened == name and problem.reason is :missing
    }
}

spec fn was_created(file: io.File) -> Bool {
  any io.Folder.create_new(_, _, _, _, _) returned created { created.name == file.name }
}

spec fn is_copy(name: Str) -> Bool {
  any Region.copy_linked_file(_, _) returned copied { copied.0.name == name }
}
