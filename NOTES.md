# Notes

## Open questions about the spec
- **Is the paint that `show` still prints from a file that's cut short "readable"?** I took it as
  lost, like the rest of that region, since that's what the report of damage says. So a block over
  the whole region gives it up, and can't be undone. No stroke can build on such a file, so refusing
  that block would leave no way to get past the damage.

## Rules that must always hold
1. **A stroke lands whole.** It appears in every region that it crosses, or in none.
2. **A stroke that I was told had landed is never lost.** After a kill, any area prints as it was
   after the last complete stroke.
3. **My saved map is never written over.** Space that holds a live patch or directory isn't reused
   until its replacement is safely committed, and nothing points to a patch before it's on the disk.
4. **A stroke changes just the cells that I asked for,** and rewrites just the patches that changed,
   apart from one copy of a region whose file has a second name.
5. **Tidying changes no cell.**
6. **Tidying takes the most wasteful region first.**
7. **A damaged file is reported,** and never shown to me as if it were my map.
8. **A map that an earlier build wrote still opens,** with every cell as it was.
9. **Nothing that I do to one map changes a cell of a copy of it,** even a hard-linked one. No
   command changes the bytes of a file that has a second name, or any byte of any map but the one
   that it began on.
10. **A stroke that's refused or meets damage changes no cell,** and damaged ground is given up only
    when I erase all of it.
11. **Undo gives me every cell exactly as it was before those strokes,** and redo exactly as it was
    after them, whatever tidying came between.
12. **An undo or redo lands whole,** for all of its strokes and in every region, or not at all, even
    after a kill. One that I was told of is never lost.
13. **The history agrees with the cells.** After any kill or failure, the map is as its latest
    standing stroke left it.
14. **Whatever the history needs is never written over,** tidied away or counted as waste.
15. **Damage to what's kept only for the history never stops me** from painting, showing or tidying.
16. **No stroke number is used twice.**
17. **Forgetting changes no cell.**
18. **Forgetting drops all that it was going to or nothing,** even after a kill. A stroke that I was
    told was forgotten never comes back.
19. **No command that exits with 0 leaves readable ground lost.** While the catalog or any region's
    file is a symbolic link, nothing changes the map.
20. **Any stroke that erases readable paint can be undone straight afterwards.**
21. **No cell of a write-protected region changes,** even by erasing it, undoing it or giving it up.

## Other rules that a user would notice
- A stroke that changes no cell prints `no change`, writes nothing and gets no number.
- A rectangle includes both corners, in either order. A room's wall is its outermost cells, and a
  room replaces whatever was under it.
- A blank block, floor, wall or line can be any size, since it passes over unpainted regions.
- A stroke that's too large changes nothing and gets no number. A line, block or room is refused
  within a second, without waiting for another command. The exception is a line with thousands of
  pieces, each a million cells long, that only just passes the limit between two of its points.
- A fill over more than 4,096 regions is refused even if its ground already has the tile. A smaller
  one prints `no change`.
- A fill of open ground is refused, and changes nothing. If it's too large too, it may get either
  refusal. Settled by the owner: `fill blank` on open ground prints `no change`.
- A line has the same cells whichever end it's drawn from. A fill doesn't go diagonally, so a
  slanted line holds it.
- `show` prints a space for each blank cell, even at the end of a row.
- `new` refuses a folder that has files in it. No other command makes a map.
- A session skips blank lines and lines that start with `#`. Its words need no quotes, and take
  none.
- A script's last line counts even if it has no newline. So if a pipe's writer dies within
  `block . 0,0 10,15`, a smaller block may be painted.
- A command that starts while there's no map, as between the two renames of a restore, exits with 1.
  Within a session that exits with 3, since the session did begin on a map.
- A session at a terminal goes on after a failed command. Any other stops there, without tidying.
- The most wasteful region is the one with the most wasted bytes, and not the largest share.
- A session tidies as it ends, and takes the regions that waste 4,096 bytes or more. `tidy` does it
  on demand, and takes any waste.
- Tidying 64 regions or more commits them in batches, and needs free space for a whole batch's
  copies. A batch that's cut short is done again next time. `--regions 63` commits one at a time.
- Tidying also removes the region files that a kill, a failure, an erased or undone region or a
  linked region's copy left behind, even with `--regions 0` or a full disk. Apart from strokes'
  files, it leaves others alone.
- Any region file that the catalog doesn't name is such a leftover. If just an older `catalog` is
  restored, the regions first painted since then show as blank, and tidying deletes them.
- A failure on a full disk doesn't give its space back, so smaller strokes then fail too.
  `tidy --regions 0` removes the new files. What was added to an existing file stays until that
  region is painted, or there's room to tidy it.
- Tidying keeps each region's mode and group, and its owner too if root does the tidying. It stops
  with 3 at a region that's write-protected, or whose permissions or group a copy couldn't keep,
  even if the group has no special rights. A set-ID or sticky bit isn't kept.
- A newly painted region gets the permissions of any new file, unless its leftover is still there.
  So does one that an undo brings back.
- A stroke's copy of a hard-linked region keeps its permissions in the same way, and its waste too.
  If it can't, the stroke, undo or redo exits with 3. The runtime may first warn that a saved file
  has fewer permissions, but that's just the empty copy, which is removed.
- A leftover that's a symbolic link stops only a change that would write to it, and tidying removes
  it. A stroke's file may be a link, but tidying may remove its target with a forgotten stroke.
- A line, block or room that's too large is refused as such, even if a file is a link or damaged.
- A stroke, undo or redo that blanks a whole region is also stopped by a `region.X.Y.0` that
  couldn't be written or, if hard-linked, copied, since putting the region back would need it. If
  that file is just a leftover, tidying removes it.
- A damaged region fails the commands that read it, and tidying stops when it gets there. Other
  regions can still be shown and painted. A report names just the first lost ground that was met.
- A lost patch that's given up counts as 1 changed patch, and a lost region as 256. A blank room,
  line or fill gives nothing up, and nor does a block that meets another failure, such as a denial.
- No stroke can build on a file that's cut short, but `show` still prints the patches that it has
  kept.
- A damaged catalog has no ground to give up. Only a backup mends it, unless just its list of
  strokes is damaged.
- While a region's file is missing or cut short, or its directory is damaged, `info` and `tidy` only
  report that. `info` doesn't read the patches, so it misses damage inside one.
- A command waits while another is changing the map. A session that's idle holds nobody up, and
  nor does a slow reader of any command's output.
- A stroke that exits with 3 has changed nothing, unless its message says that it may have landed,
  or is about standard output. `info` has the number of the last stroke that did land. The same goes
  for `undo`, `redo` and `forget`, where `history` shows what happened.
- A stroke that's refused, fails or prints `no change` forgets nothing. `undo`, `redo` and `forget`
  take no number, and `info` still counts undone and forgotten strokes.
- A count for `undo`, `redo` or `forget` is any number of digits, with no sign. One that's too large
  is refused, and isn't mistyped.
- Settled by the owner: `forget` refuses, with exit code 1, to drop just some of the undone strokes.
  A later one could then be redone without the one before it, which would break rules 11 and 13.
- The line for a forgotten stroke ends with `(undone)` if its line in `history` did.
- `forget` works while ground is lost, but its space comes back only once tidying can run again.
- An undo or redo exits with 3 if any patch that its strokes changed is lost, even if they cancel
  out there. It looks for all damage before it writes anything.
- A map from an earlier build opens with no history. Once this build has changed it, an earlier one
  reports its catalog as damaged.
- Tidying removes the files of forgotten and failed strokes whenever it removes leftovers, but
  doesn't count or mention them.
- A stroke's file gets the catalog's permissions. Every stroke needs room for one, even an eraser.
- A stroke whose file is damaged is still listed, and the later ones can still be undone.
- If the list of strokes at the catalog's end is damaged, `history`, `undo`, `redo` and `forget`
  exit with 3 until the next stroke starts a new history. Until then, tidying leaves every stroke's
  file alone.
