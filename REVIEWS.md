# Reviews

## 2027-01-08, of d0d8fce (after `forget`)

One bug was found. None was found in `forget`, undo, painting, tidying or recovery from a kill.

### Bug: restoring a backup during a stroke damages the backup, with no warning

    campaign keep new
    campaign keep room 0,0 32767,32767 --floor blank
    campaign keep room -9,-9 -5,-7
    cp -a keep backup
    campaign keep paint x -8,-8
    campaign keep fill . 5,5 &            # takes about 8 s
    sleep 1; mv keep old; mv backup keep  # puts the whole folder back
    wait
    campaign keep show -9,-9 -5,-7

**The right answer** is the small room. The fill should land in the map that it began on, or fail
and change no cell. README.md says to restore a backup by putting its whole folder back, and doesn't
say to wait for other commands, as it does for making one. Rules 9 and 13 in NOTES.md say that a
stroke changes no cell of a copy, and that the history agrees with the cells.

**The program** printed `stroke 4: 1,048,576 patches in 4,096 regions` and exited with 0. Then
`show` and `tidy` exited with 3: `"keep/region.-1.-1.0" is damaged; the lost ground is -512,-512
-1,-1`. The backup had that ground intact, and the fill never touched it. `history` listed stroke 3,
which the backup never had, and `undo 2` failed for want of its file. This happened in 5 runs of 5.

It needs the folder to be swapped while a stroke is running. At other moments of a stroke, the swap
made it exit with 3. A swap under `flock keep` was safe.

### Known gaps that could hurt, for the owner to decide

Each was tried, and behaves as README.md or NOTES.md says or allows.

1. **An eraser can empty the history without saying so.** Stamp rooms at 0,0 and 600,0, and spoil
   the first byte of `region.1.0.0`. `info` sees nothing wrong. `block blank 0,0 999,999` prints an
   ordinary `stroke 3: 2 patches in 2 regions`, and then nothing can be undone, so the intact room
   is gone for good too. Should it say that it gave ground up?
2. **A private region doesn't stay private.** After `chmod 600` on a region's file, a stroke there
   puts its patches in a stroke's file that anyone can read, since the catalog is 644. Erasing that
   region and undoing it, once it has been tidied, brings it back as 644.
3. **Forgetting may not free space when it's needed.** On a full disk (an injected error) `forget`
   exits with 3. While any region's file is missing it works, but `tidy` then exits with 3 and keeps
   the forgotten strokes' files.
4. **Undone strokes can't be forgotten one at a time.** After two strokes and `undo 2`, `forget 1`
   is refused. The ticket has no such exception. This is the open question in NOTES.md.
5. **Erasing takes about 45 KB of memory for each painted region, however little is in it.** One
   blank block over ten of the longest lines (40,960 regions, a 40 MB folder) took 1.8 GB and 8 s.

### What was tried, on the built program

- 120 random games of 150 to 450 steps, against a separate model of cells, messages and history.
  They had every stroke, undo, redo, forget, tidy and hard-linked copies, at region borders and the
  64-bit edges, and histories that could fill up.
- 4,860 kills, signals and errors, injected at the file system calls of a stroke, an eraser, undo,
  redo, forget and tidy, with and without a linked copy. Each landed whole or not at all, as it
  said. Power cuts weren't tried, and nor was any user but root.
- A flipped bit in every byte, and a cut at every length, of each file of a small map. No wrong
  cells were shown.
- Four sessions painting and tidying at once, beside a reader and `forget`.
- Odd tiles, counts, folder names and session lines, a terminal, closed and full streams, the
  program piped into itself, a map inside a map, and the two maps from earlier builds. A link to the
  folder works, and a symbolic link that leads out of it is refused.
- The largest blocks and fills (10 s and 450 MB at most), and a line of 400,000 points. `forget`
  took 20 ms on 40,960 regions, as a one-cell stroke did.
