// The search for symbolic links among a map's files, which comes before every change.
import file_trees
import io
import ./catalog { Catalog }
import ./region_file

// The folder's handle follows no symbolic link, so none is read or written through. But a live file
// that's a link may lead to another region's, so it stops even a change that wouldn't open it.
pub fn fail_if_linked(folder: io.Folder, committed: Catalog) {
  // A listing gives each file's kind, which is several times quicker than asking for each.
  file_trees.walk_in(folder, entry => {
    name = entry.name.utf8_lossy()
    if entry.event is :failed(reason) { fail folder.error(name, reason) }
    if entry.event is :found(:link)
        and region_file.parse_file_name(name) is some((id, generation))
        and committed.is_live(id, generation) {
      fail folder.error(name, :link)
    }

    :skip
  })
}
