# Notes

There's no open question about the spec. README.md explains the words that are used here.

## Rules that must always hold
1. **A change lands whole, and is never lost once I've been told of it.** A stroke, an undo, a redo
   or a `forget` takes effect for all of its strokes and in every region, or not at all. After a
   kill or a failure, the map and its history are as the last complete change left them.
2. **Nothing that my map or its history needs is written over,** tidied away or counted as waste.
   Space that holds a live patch or directory isn't reused until its replacement is safely
   committed, and nothing points to a patch before it's on the disk.
3. **A stroke changes just the cells that I asked for,** and none if it's refused or meets damage.
   It rewrites just the patches that changed, apart from one copy of a hard-linked region.
4. **The history agrees with the cells.** The map is as its latest standing stroke left it. Undo
   gives me every cell exactly as it was before those strokes, and redo exactly as it was after
   them, whatever tidying came between.
5. **No stroke number is used twice.**
6. **Tidying and forgetting change no cell.**
7. **Tidying takes the most wasteful region first.**
8. **I never lose readable ground.** No command that exits with 0 leaves any lost, and a stroke that
   erases readable paint can be undone straight afterwards. Damaged ground is given up only when I
   erase all of it. While the catalog or any region's file is a symbolic link, nothing changes the
   map.
9. **A damaged file is reported,** and never shown to me as if it were my map. Damage to what's kept
   only for the history never stops me from painting, showing or tidying.
10. **Nothing that I do to one map changes a copy of it,** even a hard-linked one. No command
    changes the bytes of a file that has a second name, or any byte of any map but the one that it
    began on.
11. **No cell of a write-protected region changes,** even by erasing it, undoing it or giving it up.
12. **A map that an earlier build wrote still opens,** with every cell as it was.

## Other rules that a user would notice

### Painting and showing
- A stroke that changes no cell prints `no change` and writes nothing. Like one that's refused or
  fails, it gets no number and forgets nothing.
- A rectangle includes both corners, in either order. A room's wall is its outermost cells, and a
  room replaces whatever was under it.
- A line has the same cells whichever end it's drawn from. A fill doesn't go diagonally, so a
  slanted line holds it.
- `fill blank` on open ground prints `no change`. Any other fill that's both open and too large may
  get either refusal.
- A line, block or room that's too large is refused within a second, without waiting for another
  command or reading the map's files. The exception is a line with thousands of pieces, each a
  million cells long, that only just passes the limit between two of its points.
- `show` prints a space for each blank cell, even at the end of a row.

### Commands and sessions
- `new` refuses a folder that has files in it. No other command makes a map.
- A command that finds no map, as between the two renames of a restore, exits with 1. Within a
  session it exits with 3, since the session did begin on a map.
- A stroke, `undo`, `redo` or `forget` that exits with 3 has changed nothing, unless its message
  says that it may have landed, or is about standard output. `info` then has the number of the last
  stroke that did land, and `history` shows what else happened.
- A command waits while another is changing the map. A session that's idle holds nobody up, and
  nor does a slow reader of any command's output.
- A session skips blank lines and lines that start with `#`. Its words need no quotes, and take
  none.
- A session at a terminal goes on after a failed command. Any other stops there, without tidying.

### The history
- `undo`, `redo` and `forget` take no number, and `info` counts undone and forgotten strokes too.
- Their count is any number of digits, with no sign. One that's too large is refused, and isn't
  mistyped.
- The line for a forgotten stroke ends with `(undone)` if its line in `history` did.
- A map from a build that had no undo opens with no history. Once it has been changed, that build
  reports its catalog as damaged.

### Tidying and disk space
- The most wasteful region is the one with the most wasted bytes, and not the largest share.
- A session's end tidies the regions that waste 4,096 bytes or more. `tidy` takes any waste.
- Tidying 64 regions or more commits them in batches, and needs free space for a whole batch's
  copies. A batch that's cut short is done again next time. `--regions 63` commits one at a time.
- Any region file that the catalog doesn't name is a leftover, from a kill, a failure, an erased or
  undone region or a linked region's copy. Tidying removes those, even with `--regions 0` or a full
  disk. It also removes the files of forgotten and failed strokes, without counting or mentioning
  them, and leaves all other files alone.
- Every stroke needs room for a file of its own, even an eraser. A failure on a full disk doesn't
  give its space back, so smaller strokes then fail too. `tidy --regions 0` removes the new files.
  What was added to an existing file stays until that region is painted, or there's room to tidy it.

### Permissions and links
- A region's copy keeps its mode and group, and its owner too if root makes it, but no set-ID or
  sticky bit. That goes for tidying, and for the copy of a hard-linked region, which keeps its waste
  too. If it can't, the command exits with 3, even if the group has no special rights. The runtime
  may first warn that a saved file has fewer permissions, but that's just the empty copy, which is
  removed.
- A newly painted region gets the permissions of any new file, unless its leftover is still there.
  So does one that an undo brings back.
- A stroke, undo or redo that blanks a whole region is stopped by a `region.X.Y.0` that couldn't be
  written or, if hard-linked, copied, since putting the region back would need it. If that file is
  just a leftover, tidying removes it.
- A leftover that's a symbolic link stops only a change that would write to it, and tidying removes
  it. A stroke's file may be a link, but tidying may remove its target with a forgotten stroke.

### Damage
- A damaged region fails only the commands that read it, so other regions can still be shown and
  painted. A report names just the first lost ground that was met.
- All the paint in a file that's cut short counts as lost, even the patches that `show` still
  prints. So a block over the whole region gives them up too.
- A lost patch that's given up counts as 1 changed patch, and a lost region as 256. A blank room,
  line or fill gives nothing up, and nor does a block that meets another failure, such as a denial.
- While a region's file is missing or cut short, or its directory is damaged, `info` and `tidy` only
  report that.
- An undo or redo exits with 3 if any patch that its strokes changed is lost, even if they cancel
  out there. It looks for all damage before it writes anything.
- A stroke whose file is damaged is still listed, and the later ones can still be undone.
- If the list of strokes at the catalog's end is damaged, `history`, `undo`, `redo` and `forget`
  exit with 3 until the next stroke starts a new history. Until then, tidying leaves every stroke's
  file alone.
