// Finds vacant space in a region file.
//
// Space can be claimed here but never freed. What a stroke replaces becomes vacant only for a later
// stroke, which works out the vacant space afresh from the directory that was committed.

// A run of bytes in a file.
pub data Extent { at: Size, size: Size }

pub fn Extent.end(self) -> Int { @at + @size }

pub spec fn are_apart(a: Extent, b: Extent) -> Bool {
  a.at + a.size <= b.at or b.at + b.size <= a.at
}

// What's vacant: the gaps, and everything from `end` on.
pub type Space { gaps: List<Extent>, pub readonly end: Size }
  claim every gap in @gaps { gap.at + gap.size <= @end }
  claim every j in 0..@gaps.size {
    every i in 0..j { @gaps[i].at + @gaps[i].size <= @gaps[j].at }
  }

// None of the extent is vacant.
pub spec fn Space.protects(self, extent: Extent) -> Bool {
  extent.at + extent.size <= @end and every gap in @gaps { are_apart(gap, extent) }
}

pub fn Space.around(live: [Extent]) -> Space {
  claim every extent in live { result.protects(extent) }

  in_order = live.sorted_by(extent => extent.at)
  var gaps = List<Extent>(), end: Size = 0
  for done, extent in in_order {
    invariant every i in 0..done { in_order[i].at + in_order[i].size <= end }
    invariant every gap in gaps {
      every other in in_order { are_apart(gap, other) }
    }

    if extent.at > end { gaps.push(Extent { at: end, size: extent.at - end }) }
    end = max(end, extent.end())
  }

  Space { gaps, end }
}

// Takes the start of the first gap that's large enough, or else makes the file longer.
pub fn Space.allocate(edit self, size: Size) -> Extent {
  claim result.size == size and @protects(result)

  // What's handed out overlaps nothing that's live, and nothing that was handed out earlier.
  claim every extent: Extent {
    if (old self).protects(extent) { are_apart(result, extent) and @protects(extent) }
  }

  // The file grows only if no gap has room.
  claim if (old @gaps).any(gap => gap.size >= size) { @end == old @end }

  if @gaps.find_where(gap => gap.size >= size) is some(index) {
    gap = @gaps[index]
    @gaps[index] = Extent { at: gap.at + size, size: gap.size - size }
    return Extent { at: gap.at, size }
  }

  @end += size
  Extent { at: @end - size, size }
}
