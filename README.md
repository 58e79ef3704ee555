# campaign

Keeps an endless tabletop map in a folder, on Linux. A stroke rewrites only the patches that it
changes, and lands whole however many regions it crosses. After a kill, the map is as the last
complete stroke left it. The latest 100 strokes can be undone, even at next week's game.

Build it with `stet build -o tmp/campaign`, and put that on your PATH.

    $ campaign keep new
    $ campaign keep room -12,-3 -1,3
    stroke 1: 2 patches in 2 regions
    $ campaign keep paint o 8,-3 13,0 8,3 3,0 8,-3
    stroke 2: 2 patches in 2 regions
    $ campaign keep fill '~' 8,0
    stroke 3: 2 patches in 2 regions
    $ echo 'paint + -1,0' | campaign keep play
    stroke 4: 1 patch in 1 region
    $ campaign keep show -12,-3 13,3
    ############        o
    #..........#      oo~oo
    #..........#    oo~~~~~oo
    #..........+   o~~~~~~~~~o
    #..........#    oo~~~~~oo
    #..........#      oo~oo
    ############        o

| `campaign MAP …` | What it does |
|-|-|
| `new` | Starts a blank map in the folder MAP |
| `paint TILE X,Y...` | Paints one cell, or lines through several |
| `block TILE X,Y X,Y` | Paints a solid rectangle between two corners |
| `room X,Y X,Y [--wall TILE] [--floor TILE]` | Stamps a floor with a wall around it |
| `fill TILE X,Y` | Floods the like cells that are joined to one. Open ground is refused |
| `undo [N]` | Takes back the latest N strokes that still stand, or just one |
| `redo [N]` | Puts back N undone strokes, oldest first, or just one |
| `history` | Lists the kept strokes, newest first, with the corners of what each changed |
| `forget N` | Drops the oldest N strokes from the history, for good |
| `show X,Y X,Y` | Prints an area |
| `info` | Counts the strokes, and lists each region's size and waste |
| `tidy [--regions N]` | Gives wasted space back, the most wasteful region first |
| `play` | Runs a session: takes these commands from standard input, and then tidies |

A tile is one printable ASCII character, or `blank` to erase. X and Y are any 64-bit integers, and Y
grows downward. The exit code is 1 if a command was refused, 2 if it was mistyped, and 3 if a file
was damaged or couldn't be read or written.

A stroke may paint in at most 4,096 regions, which are 512 cells on a side. A larger one is refused,
even if its cells already hold the tile. A line counts just the regions that it passes through, and
a room with a blank floor just those under its wall. Erasing has no limit.

## Undoing strokes

    $ campaign keep undo 2
    undid stroke 4: 1 patch in 1 region
    undid stroke 3: 2 patches in 2 regions
    $ campaign keep redo
    redid stroke 3: 2 patches in 2 regions
    $ campaign keep history
    stroke 4: paint at -1,0 -1,0 (undone)
    stroke 3: fill at 4,-2 12,2
    stroke 2: paint at 3,-3 13,3
    stroke 1: room at -12,-3 -1,3

The history keeps the latest 100 strokes, undone ones included. It lasts across sessions, kills and
tidying, and goes with a copy of the folder. A new stroke forgets all the undone ones, and then the
oldest if there would be 101. Tidying gives back their space.

An undo or redo has no size limit, and lands whole for all N strokes. If there are fewer than N, it
changes nothing and says how many there are.

## Forgetting strokes

    $ campaign keep forget 2
    forgot stroke 1: room at -12,-3 -1,3
    forgot stroke 2: paint at 3,-3 13,3

No undo or redo can reach a forgotten stroke, and the next tidying gives back its file's space.
Forgetting changes no cell, and is as quick as a small stroke.

It drops all N or none. If there are fewer, it says how many there are. Undone strokes can be
forgotten only all together, by forgetting the whole history, since redoing a stroke needs the ones
before it.

## Getting past damage

A report of a damaged or missing region file gives the corners of the ground that's lost. That's the
whole region if its file is missing or cut short, or its directory is damaged, and otherwise one
patch. If you have no backup, give that ground up with a `block blank` that covers all of it.

    $ campaign keep info
    campaign: "keep/region.0.0.0" is damaged; the lost ground is 0,0 511,511
    $ campaign keep block blank 0,0 511,511
    stroke 5: 256 patches in 1 region
    gave up lost ground, and emptied the history

It can then be shown, painted and tidied again. Giving ground up can't be undone, so the block may
cover blank cells too, but no readable paint. One that does exits with 3, reports the damage and
changes no cell. So does any other stroke, undo or redo that meets lost ground.

Damage to the history only stops undoing and redoing, and listing and forgetting if it's in the list
itself. You can still paint, show and tidy. Strokes can be forgotten even if ground is lost.

## How it's saved

A *patch* is 32 by 32 cells, packed into 9 to 1,024 bytes. A *region* is 16 by 16 patches, in a file
named `region.X.Y.GENERATION`, along with a directory of where they are. The `catalog` file says
which directory is live in each region, in about 40 bytes for each, and lists the kept strokes.
Each of those has a file named `stroke.NUMBER`, with its patches as they were before and after it.

1. A stroke writes its changed patches and a new directory into each region's vacant space, and
   syncs them and its own file. Nothing points to them yet.
2. It then replaces the catalog, by a rename. That commits the regions and the history at once.
3. Only a later stroke counts the replaced patches as vacant space.

Undo and redo take the same steps, with the patches from the strokes' files.

Tidying copies a region's live patches to the next generation's file, commits that in the same way,
and then removes the old file. All of this survives a power cut too, provided that the disk keeps
what was synced, and that a torn write spoils only the bytes that were being written.

To back a map up, copy its whole folder between commands, as `flock -s keep cp -a keep backup` does.
Hard links (`cp -al`) are safe too. A stroke leaves a region file alone if it has a second name, and
writes into a copy of it, once. To restore a backup, put its whole folder back, never just its
catalog: tidying removes the region files that the catalog doesn't name. Renaming it into place
(`mv keep old; mv backup keep`) is safe at any moment. A command that's under way finishes in the
map that it began on, and a session's next command uses the restored one.

MAP may be a symbolic link, but the catalog and the regions' files may not. While one of them is,
every stroke, `undo`, `redo`, `forget` and tidying names it, changes nothing and exits with 3. So
does any other command that has to read it. Put a copy of the file in the link's place to go on. A
symbolic link *to* one of these files can't be seen from here, so never make a backup of such links.

To keep a region as it is, write-protect its file. Any stroke, undo or redo that would change a cell
there is then denied, and exits with 3. Tidying stops at such a region too, and at one whose mode
and group you couldn't give to its copy.

On a map of 6.4 billion painted cells, a screenful took 5 ms. A small stroke takes 10 ms on a map of
4,096 regions and 40 ms on one of 25,000, since it looks the folder over for symbolic links. Tidying
25,000 full regions took 16 s. The largest block takes 6 s and 190 MB of memory, and its file takes
25 MB. Undoing it takes 4 s and 3 MB.

## What's proved

The proofs are about the calls that the program makes. They assume that a file keeps what's written
to it, and that nothing else changes the map's files during a command. Three things are only tested
for all of the rules below: that what you type is passed on as you typed it, that damage is noticed,
and what a crash leaves on the disk.

**Saving**
- Each command, or line of a session, opens one folder, once, and writes and removes files only
  through that handle. That it stays with its map when a backup takes the name is only tested.
- Regions and the catalog are written only while the folder's lock is held. A stroke takes that lock
  once, reads the catalog under it, and still has it at its commit.
- No write touches a byte of the committed directory or its patches. No two regions share a file.
- A region file is changed only if it was found to have no second name, or was just created. The
  copy of a linked file starts with all of its live bytes.
- After a stroke's writes to a region, its new directory leads to each changed patch, and to the
  same patches as before everywhere else. The catalog that's saved has those directories, none for
  a region that was given up, and the old ones for the rest.
- A stroke commits at most once, and only after its changes to every region that it doesn't give up
  have been written and synced. It counts as landed only if that commit succeeded. Working out the
  changes is only tested.
- A stroke rewrites no patch that's the same as the saved one, except in copying a linked file.
- A stroke gets past a region or a patch that it can't read only if that was reported as damaged,
  and the stroke is a blank block over every cell of it. Telling damage from other failures, and
  that such a block does land, are only tested.
- No line, block, wall, floor or fill is laid out in more than 4,096 regions, unless it's blank.

**Undo and redo**
- A stroke that's added to the history forgets the undone ones, and then the oldest if there would
  be 101. Undo takes the latest that stand and redo the next undone ones. They forget nothing and
  take no number, and the history refuses them just when it has too few.
- A stroke hands over each patch that it changes, as it was before and after, to be kept in the
  stroke's file. That file and its name are synced before the commit, and packing the patches loses
  nothing. That they're written into the file, and found there again, is only tested.
- A stroke writes and replaces no stroke file but that of the next number. That the history doesn't
  have this number yet is checked on every stroke.
- A stroke that changes any patch that it could read is added to the history, or doesn't commit. A
  stroke is reported as giving ground up just when it isn't added.
- An undo or redo commits once, after all of its writes to regions. That commit marks just the
  strokes that it reports as undone or redone. It succeeds only if the commit did, and never commits
  after a read of a region or a stroke's file has failed.
- Merging the patches of several strokes gives what applying them one at a time would. An undo or
  redo rewrites only those that differ from the saved ones. That it merges the right strokes'
  patches, and does write them in every region, is only tested.

**Forgetting**
- The history drops just its oldest N strokes, and each of the rest stands or is undone as before.
  It refuses just when it has too few, or would drop only some of the undone ones. So forgetting
  never makes a redo skip a stroke.
- A `forget` commits once, with that history and the same regions and count of strokes. It succeeds
  only if that commit did. Apart from taking its turn and committing, it uses no file, so no cell
  changes.

**Tidying**
- The copy of an undamaged region has every cell as it was, and is never written into a file that
  the catalog names. That tidying drops no region from the catalog is only tested.
- Regions are copied and committed from the most wasteful down, and none is passed over for a less
  wasteful one. Waste is a file's size less its live patches and directory. That the size is taken
  from the right file is only tested.
- Only tidying removes region files, and never one that the committed catalog names, except that a
  command may take back a copy that it has just created. After a failed commit, a command writes and
  removes no more.
- Tidying never removes the file of a stroke that the history keeps.

**Reading**
- If an undamaged region is read without an error, each patch is the one that its file stores. That
  such a read doesn't fail is only tested.
- A patch and a catalog read back from their bytes as they were, and no two cells have the same
  place in the same patch and region.

## What's only tested or checked at run time

- Which cells each stroke paints, and what `show` prints. These are compared with a plain map, on
  generated strokes.
- That a stroke is all there or not at all after a kill, a power cut or a disk error, that one which
  was reported is never lost, and that tidying which is cut short changes no cell. These are
  simulated at the commands' file operations, and test/kill.sh kills the real program.
- That undo and redo give back every cell, whatever tidying came between, and the corners and counts
  in the history. These are compared with a plain history of whole maps, on generated games.
- That an undo or redo lands whole, and that the history agrees with the cells, after a kill, a
  power cut or a disk error. These are simulated too, and test/kill.sh kills real undos and redos.
- That forgetting drops all of its strokes or none after a kill, a power cut or a disk error, and
  that one which was reported never comes back. These are simulated. The generated games check undo
  and redo after it.
- That just a stroke which gives ground up empties the history, that a block which may not give it
  up writes nothing, that a damaged history stops nothing else, and that tidying removes the files
  of forgotten strokes.
- That just the strokes that are too large are refused, with a room's wall and floor counted
  together, and that it's quick.
- That erasing passes over unpainted regions, and that a region's copy keeps its permissions and
  group, or isn't made.
- That hard-linked copies of a map, catalogs included, keep every byte whatever is done to another.
- That a symbolic link in place of the catalog or a region's file stops every change.
- That no stroke, undo or redo changes a write-protected region, and that a stroke which lands can
  be undone straight afterwards, whichever region files are protected.
- That the lock makes commands take turns, that `show` holds it while it reads, and that no command
  holds it while it prints.
- That a map from an earlier build can be shown, painted and tidied. test/maps/ keeps two.
- The messages and exit codes, the corners in a report of damage, and the waste at which a session's
  end tidies a region.
- Damage is caught at run time, by a checksum on each patch, directory, catalog, history and part of
  a stroke's file that's read. `info`, `tidy`, strokes, undo and redo also check that each region's
  file that they open is long enough.
