# Reviews

## 2027-01-08, of d0d8fce (after `forget`)

One bug was found. None was found in `forget`, undo, painting, tidying or recovery from a kill.

### Bug: restoring a backup during a stroke damages the backup, with no warning

    campaign keep new
    campaign keep room 0,0 32767,32767 --floor blank
    campaign keep room -9,-9 -5,-7
    cp -a keep backup
    campaign keep paint x -8,-8
    campaign keep fill . 5,5 &            # takes about 8 s
    sleep 1; mv keep old; mv backup keep  # puts the whole folder back
    wait
    campaign keep show -9,-9 -5,-7

**The right answer** is the small room. The fill should land in the map that it began on, or fail
and change no cell. README.md says to restore a backup by putting its whole folder back, and doesn't
say to wait for other commands, as it does for making one. Rules 9 and 13 in NOTES.md say that a
stroke changes no cell of a copy, and that the history agrees with the cells.

**The program** printed `stroke 4: 1,048,576 patches in 4,096 regions` and exited with 0. Then
`show` and `tidy` exited with 3: `"keep/region.-1.-1.0" is damaged; the lost ground is -512,-512
-1,-1`. The backup had that ground intact, and the fill never touched it. `history` listed stroke 3,
which the backup never had, and `undo 2` failed for want of its file. This happened in 5 runs of 5.

It needs the folder to be swapped while a stroke is running. At other moments of a stroke, the swap
made it exit with 3. A swap under `flock keep` was safe.

### Known gaps that could hurt, for the owner to decide

Each was tried, and behaves as README.md or NOTES.md says or allows.

1. **An eraser can empty the history without saying so.** Stamp rooms at 0,0 and 600,0, and spoil
   the first byte of `region.1.0.0`. `info` sees nothing wrong. `block blank 0,0 999,999` prints an
   ordinary `stroke 3: 2 patches in 2 regions`, and then nothing can be undone, so the intact room
   is gone for good too. Should it say that it gave ground up?
2. **A private region doesn't stay private.** After `chmod 600` on a region's file, a stroke there
   puts its patches in a stroke's file that anyone can read, since the catalog is 644. Erasing that
   region and undoing it, once it has been tidied, brings it back as 644.
3. **Forgetting may not free space when it's needed.** On a full disk (an injected error) `forget`
   exits with 3. While any region's file is missing it works, but `tidy` then exits with 3 and keeps
   the forgotten strokes' files.
4. **Undone strokes can't be forgotten one at a time.** After two strokes and `undo 2`, `forget 1`
   is refused. The ticket has no such exception. This is the open question in NOTES.md.
5. **Erasing takes about 45 KB of memory for each painted region, however little is in it.** One
   blank block over ten of the longest lines (40,960 regions, a 40 MB folder) took 1.8 GB and 8 s.

### What was tried, on the built program

- 120 random games of 150 to 450 steps, against a separate model of cells, messages and history.
  They had every stroke, undo, redo, forget, tidy and hard-linked copies, at region borders and the
  64-bit edges, and histories that could fill up.
- 4,860 kills, signals and errors, injected at the file system calls of a stroke, an eraser, undo,
  redo, forget and tidy, with and without a linked copy. Each landed whole or not at all, as it
  said. Power cuts weren't tried, and nor was any user but root.
- A flipped bit in every byte, and a cut at every length, of each file of a small map. No wrong
  cells were shown.
- Four sessions painting and tidying at once, beside a reader and `forget`.
- Odd tiles, counts, folder names and session lines, a terminal, closed and full streams, the
  program piped into itself, a map inside a map, and the two maps from earlier builds. A link to the
  folder works, and a symbolic link that leads out of it is refused.
- The largest blocks and fills (10 s and 450 MB at most), and a line of 400,000 points. `forget`
  took 20 ms on 40,960 regions, as a one-cell stroke did.

## 2027-01-08, of c14c141 (a second look, where the review above didn't go)

One bug was found. The code hasn't changed since the review above, so its bug is still open too.

### Bug: a symbolic link inside the map's folder loses ground, with no warning

Regions that were painted alike have identical files, so a tool that replaces duplicates with
symbolic links would do what the `ln` does here. The map still shows correctly after it.

    campaign keep new
    campaign keep block . 0,0 1023,511
    ln -sf region.0.0.0 keep/region.1.0.0   # the two files had the same bytes
    campaign keep paint x 511,0 512,0
    campaign keep show 510,0 514,0

**The right answer** is `.xx..`, which is what a hard link gives. Or the stroke could fail and
change no cell, as it does for a link that leads out of the folder. Rules 1 and 2 in NOTES.md say
that a stroke lands whole, and is never lost once it has been reported.

**The program** printed `stroke 2: 2 patches in 2 regions` and exited with 0. Then `show` exited
with 3: `"keep/region.0.0.0" is damaged; the lost ground is 0,0 511,511`. It needs no race or kill.
Three other cases went wrong too:

- After the same `ln`, `paint x 0,0` and then `paint y 512,0` both exit with 0. The second loses all
  of 0,0 511,511, which it never touched, and `undo` doesn't bring that back (rules 3, 4 and 11).
- After the same `ln`, `block blank 0,0 511,511` and then `tidy` both exit with 0. The ground at
  512,0 1023,511 shows before the tidying, and is reported as lost after it (rule 5).
- Keep a copy of a small map in `keep/backup`, and make `keep/region.0.0.0` a symbolic link to its
  twin there. After two one-cell strokes in `keep`, the backup's region is damaged (rule 9).

### Known gaps that could hurt, for the owner to decide

Each was tried. The numbers go on from the list above.

6. **One bad byte in the catalog costs the whole map.** With byte 30 spoiled, `show` exits with 3,
   though every region's file is intact. As NOTES.md says, only a backup mends it.
7. **Restoring just that catalog can delete ground.** README.md warns against it, but it's the
   natural answer to gap 6. The next session's end deletes any region first painted since, says
   `removed 1 leftover file`, and exits with 0.
8. **Write-protecting a region doesn't stop an eraser.** After `chmod a-w` on its file, `paint`
   there is denied, but a blank block over all of its paint lands. `undo` is then denied until a
   `tidy`, which deletes the protected file.
9. **Tidying can take a region away from its group.** If whoever tidies isn't in that group, a 660
   file becomes 600 and gets their own group, with a warning that names no file. NOTES.md says that
   the mode and group are kept.
10. **One damaged patch can stop all tidying.** If it's in the most wasteful region, `tidy` exits
    with 3 and tidies none of the others, while `info` sees nothing wrong.
11. **A script that's cut short paints its half line.** `block . 0,0 10,1`, cut from `10,15` and
    with no newline, lands and exits with 0. It can be undone.
12. **Undoing many large strokes on the same ground takes minutes.** After 100 of the largest
    blocks, `undo 100` took 132 s and `redo 100` took 121 s, where one `undo` of that ground took
    2 s. Other commands wait meanwhile, and the notice for a long wait says `end the run that has
    it`, and talks of WASI and of removing a file.

Also, `fill blank` on open ground prints `no change` and exits with 0, though README.md and NOTES.md
say that open ground is refused. That does no harm.

### What was tried, on the built program

- 9,601 power cuts, modeled from the system calls of 30 random games. Each cut dropped or tore
  unsynced writes, and dropped unsynced names. The games had strokes, undo, redo, forget, tidy,
  hard-linked copies and 165 real kills. Every cut left a whole map with all that had been reported,
  which could be tidied, undone and redone. No real disk lost power.
- File permissions, with root's privileges dropped: read-only maps and files, a colleague's files,
  other groups and a sticky folder. Tidying also kept an ACL. No second user ran the program.
- `new` killed at 15 points, and four of them at once.
- 1,000 runs under a limit on file size, for real short writes. A low limit on open files.
- 100 hard-linked backups under `flock -s`, during a session that painted and tidied. Restoring a
  backup while a session was idle, or under `flock` with a stroke waiting. That stroke either landed
  in the restored map or failed.
- A stroke suspended for 70 s with another waiting. Readers beside a busy session waited up to 6 s.
- A session of 30,000 strokes, an eraser through 100,000 points, a fill of a maze that covers 1,024
  regions (7 s), a script with a byte-order mark and CR LF, and a folder name that isn't UTF-8.
