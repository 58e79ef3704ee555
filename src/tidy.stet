// Gives wasted space back. A region is tidied by copying its live patches to a new file, committing
// that as a stroke would be, and then removing the old file.
import io
import ./catalog { Catalog }
import ./grid { RegionId }
import ./region { Region }

pub data Usage { id: RegionId, file_bytes: Size, wasted_bytes: Size }

pub data Report {
  leftovers: Int,       // How many files were removed that the catalog didn't name.
  tidied: List<Usage>,  // As they were beforehand, in the order that they were tidied.
}

pub fn survey(folder: Path, committed: Catalog) -> List<Usage> {
  committed.regions.map((id, head) => {
    file = io.open(region.path(folder, id, head.generation))
    file_bytes = file.size()
    wasted_bytes = Size.of(file_bytes - head.live_bytes)
      else fail region.Damaged { file: file.name }
    Usage { id, file_bytes, wasted_bytes }
  })
}

// Which regions to tidy, and in what order.
pub fn choose(regions: [Usage], min_waste: Size, limit: Size) -> List<Usage> {
  // The most wasteful region comes first, then the next, and so on.
  claim every j in 0..result.size {
    every i in 0..j { result[i].wasted_bytes >= result[j].wasted_bytes }
  }

  // No region is passed over for one that wastes less.
  claim every other in regions {
    result.has(other) or every chosen in result { chosen.wasted_bytes >= other.wasted_bytes }
  }

  // It takes as many of the wasteful regions as the limit allows, and no others.
  claim result.size == min(limit, regions.count(usage => usage.wasted_bytes >= min_waste))
  claim every chosen in result { regions.has(chosen) and chosen.wasted_bytes >= min_waste }

  var wasteful = regions.filter(usage => usage.wasted_bytes >= min_waste)
  wasteful.sort_by(usage => -usage.wasted_bytes)
  wasteful.truncate(limit)
  wasteful
}

// Tidies the regions that waste `min_waste` bytes or more, or the worst `limit` of them.
pub fn tidy(folder: Path, min_waste: Size, limit: Size? = none) -> Report {
  turn = catalog.begin_writing(folder)

  // The survey fails if a live file is missing. A leftover may then be the best copy that there is.
  regions = survey(folder, turn.catalog)

  // This needs no free space, so it has to come before the copying, which does.
  leftovers = remove_leftovers(folder, turn.catalog)

  tidied = choose(regions, min_waste, limit else regions.size)
  var committed = copy turn.catalog
  for usage in tidied { committed = compact(folder, committed, usage.id) }
  Report { leftovers, tidied }
}

// Returns the catalog that it committed.
fn compact(folder: Path, take committed: Catalog, id: RegionId) -> Catalog {
  // The old file stays until the new one has been staged and committed.
  claim before catalog.commit(_, _) { Region.stage returned _ }
  claim before io.remove(_, _) { catalog.commit returned _ }

  head = committed.regions[id]
  source = Region.open(folder, id, head)
  patches = Map.of(source.slots().sorted(), slot => (slot, source.patch(slot)))

  var next = committed
  next.set_head(id, Region.empty(id, head.generation + 1).stage(folder, patches))
  catalog.commit(folder, next)

  // If a power cut brings the file back, it's only a leftover.
  io.remove(region.path(folder, id, head.generation), durable: false)
  next
}

// A leftover comes from a stroke or a tidying that was cut short, or from erasing a whole region.
fn remove_leftovers(folder: Path, committed: Catalog) -> Int {
  var removed = 0
  for name in io.list_names(folder) {
    (id, generation) = region.parse_file_name(name) else continue
    if committed.regions.get(id)?.generation == generation { continue }
    io.remove(region.path(folder, id, generation), durable: false)
    removed += 1
  }

  removed
}
