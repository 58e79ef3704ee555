# campaign

`campaign` is a Linux command that keeps the map of a long-running tabletop game. The map is an
endless grid of characters, saved in a folder. You paint on it, print any part of it, and can undo
your latest 100 changes, even at next week's game.

After years of play, a map is too big to save whole after every change. So `campaign` rewrites only
the small pieces that you changed. If it's killed or the power fails, the map is as your last
complete change left it.

## Words

- A **cell** is one square of the grid. You name it as X,Y, with any 64-bit integers, and Y grows
  downward. It holds a **tile**, which is one printable ASCII character, or `blank` to erase.
- A **stroke** is one command that paints: `paint`, `block`, `room` or `fill`.
- A **patch** is 32 by 32 cells. It's the smallest piece that's saved.
- A **region** is 16 by 16 patches, or 512 by 512 cells. Each painted region has its own file.
- The **catalog** is the file that ties the regions together, and lists the history of strokes.

## Drawing a map

Build the program from this folder, and put it on your PATH:

    stet build -o tmp/campaign
    export PATH="$PWD/tmp:$PATH"

Then go to an empty folder, and run this page's examples in order. They make a map named `keep`,
with a room, a pond and a door.

    $ campaign keep new
    $ campaign keep room -12,-3 -1,3
    stroke 1: 2 patches in 2 regions
    $ campaign keep paint o 8,-3 13,0 8,3 3,0 8,-3
    stroke 2: 2 patches in 2 regions
    $ campaign keep fill '~' 8,0
    stroke 3: 2 patches in 2 regions
    $ echo 'paint + -1,0' | campaign keep play
    stroke 4: 1 patch in 1 region
    $ campaign keep show -12,-3 13,3
    ############        o
    #..........#      oo~oo
    #..........#    oo~~~~~oo
    #..........+   o~~~~~~~~~o
    #..........#    oo~~~~~oo
    #..........#      oo~oo
    ############        o

| `campaign MAP …` | What it does |
|-|-|
| `new` | Starts a blank map in the folder MAP |
| `paint TILE X,Y...` | Paints one cell, or lines through several |
| `block TILE X,Y X,Y` | Paints a solid rectangle between two corners |
| `room X,Y X,Y [--wall TILE] [--floor TILE]` | Stamps a floor with a wall around it |
| `fill TILE X,Y` | Floods the like cells that are joined to one. Open ground is refused |
| `undo [N]` | Takes back the latest N strokes that haven't been undone, or just one |
| `redo [N]` | Puts back N undone strokes, oldest first, or just one |
| `history` | Lists the kept strokes, newest first, with the corners of what each changed |
| `forget N` | Drops the oldest N strokes from the history, for good |
| `show X,Y X,Y` | Prints an area |
| `info` | Counts the strokes, and lists each region's size and wasted space |
| `tidy [--regions N]` | Gives wasted disk space back, the most wasteful region first |
| `play` | Runs a session, which takes these commands from standard input and then tidies |

The exit code is 1 if a command was refused, 2 if it was mistyped, and 3 if a file was damaged or
couldn't be read or written.

## Undoing and forgetting

    $ campaign keep undo 2
    undid stroke 4: 1 patch in 1 region
    undid stroke 3: 2 patches in 2 regions
    $ campaign keep redo
    redid stroke 3: 2 patches in 2 regions
    $ campaign keep history
    stroke 4: paint at -1,0 -1,0 (undone)
    stroke 3: fill at 4,-2 12,2
    stroke 2: paint at 3,-3 13,3
    stroke 1: room at -12,-3 -1,3

The history keeps the latest 100 strokes, undone ones included. It lasts across sessions, kills and
tidying, and goes with a copy of the folder. A new stroke forgets all the undone ones, and then the
oldest if there would be 101. You can also forget the oldest strokes yourself:

    $ campaign keep forget 2
    forgot stroke 1: room at -12,-3 -1,3
    forgot stroke 2: paint at 3,-3 13,3

Forgetting changes no cell, and is as quick as a small stroke. No undo or redo can reach a forgotten
stroke, and the next tidying gives back its space.

`undo`, `redo` and `forget` act on all N strokes or on none. If there are fewer than N, they change
nothing and say how many there are.

## Backing up and protecting a map

To back a map up, copy its whole folder between commands. This waits for any that's changing it:

    $ flock -s keep cp -a keep backup

Hard links (`cp -al`) are safe too. A stroke leaves a region's file alone if it has a second name,
and writes into a copy of it, once.

To restore a backup, put its whole folder back. Renaming it into place is safe at any moment. A
command that's under way finishes in the map that it began on, and a session's next command uses the
restored one.

    $ mv keep old; mv backup keep

MAP may be a symbolic link, but the catalog and the regions' files may not. While one of them is,
every stroke, `undo`, `redo`, `forget` and tidying names it, changes nothing and exits with 3. So
does any other command that has to read it. Put a copy of the file in the link's place to go on.

To keep a region as it is, write-protect its file. Any stroke, undo or redo that would change a cell
there is then denied, and exits with 3. Tidying stops at such a region too, and at one whose mode
and group you couldn't give to its copy.

## Getting past damage

A report of a damaged or missing region file gives the corners of the ground that's lost. That's the
whole region if its file is missing or cut short, or its list of patches is damaged. Otherwise it's
one patch. If you have no backup, give that ground up with a `block blank` that covers all of it.
Here the first command ruins the file that holds the lower half of the pond.

    $ echo junk > keep/region.0.0.0
    $ campaign keep info
    campaign: "keep/region.0.0.0" is damaged; the lost ground is 0,0 511,511
    $ campaign keep block blank 0,0 511,511
    stroke 5: 256 patches in 1 region
    gave up lost ground, and emptied the history

That ground can then be shown, painted and tidied again. Giving it up can't be undone, so the block
may cover blank cells too, but no readable paint. One that does exits with 3, reports the damage and
changes no cell. So does any other stroke, undo or redo that meets lost ground.

Damage to the history only stops undoing and redoing, and listing and forgetting if it's in the list
itself. You can still paint, show and tidy.

## Limits

**Size and speed**
- A stroke may paint in at most 4,096 regions. A larger one is refused, even if its cells already
  hold the tile. A line counts just the regions that it passes through, and a room with a blank
  floor just those under its wall. Erasing, undoing and redoing have no such limit.
- Erasing takes about 45 KB of memory for each painted region that it covers, however little is in
  it.
- Undoing or redoing many of the largest strokes takes over a second for each, while other commands
  wait. After a long wait they print a notice about ending that run or removing a file. Ignore it.
- On a map of 6.4 billion painted cells, a screenful took 5 ms. A small stroke takes 10 ms on a map
  of 4,096 regions, and 40 ms on one of 25,000. Tidying 25,000 full regions took 16 s. The largest
  block takes 6 s, 190 MB of memory and 25 MB of disk for its history. Undoing it takes 4 s.

**Forgetting**
- `forget` needs some free disk space, and exits with 3 on a full disk.
- It works while ground is lost, but its space comes back only once tidying can run again.
- Undone strokes can be forgotten only all together, by forgetting the whole history, since redoing
  a stroke needs the ones before it.

**Privacy**
- Making a region's file private doesn't hide its cells. They can be read in the files that keep
  strokes for undoing, which have the catalog's permissions.
- If you erase all of a region, tidy and then undo, it comes back with the permissions of any new
  file.

**Damage and accidents**
- One bad byte in the catalog costs the whole map, unless it's in the history. Only a backup mends
  that.
- Never restore just the catalog. The regions first painted since the backup would show as blank,
  and the next tidying would delete them.
- Tidying stops at a damaged patch, and leaves all the less wasteful regions untidied. `info`
  doesn't read the patches, so it sees nothing wrong.
- A script's last line counts even if it has no newline. So if a script is cut short within
  `block . 0,0 10,15`, a smaller block may be painted. You can undo it.
- The program can't see a symbolic link that leads *to* one of its files, so never make a backup of
  such links.

## How it's saved

Each region has a file named `region.X.Y.GENERATION`. It holds the region's patches, packed into 9
to 1,024 bytes each, and a *directory* of where they are. The catalog says which directory is *live*
in each region, and lists the kept strokes. Each of those has a file named `stroke.NUMBER`, with its
patches as they were before and after it.

1. A stroke writes its changed patches and a new directory into each region's vacant space, and
   syncs them and its own file to the disk. Nothing points to them yet.
2. It then replaces the catalog, by a rename. That one step *commits* the regions and the history.
3. Only a later stroke counts the replaced patches as vacant space.

Undo and redo take the same steps, with the patches from the strokes' files. Tidying copies a
region's live patches to the next generation's file, commits that in the same way, and then removes
the old file. All of this survives a power cut, provided that the disk keeps what was synced, and
that a torn write spoils only the bytes that were being written.

## What's proved

`stet prove` proves these rules for every input. The proofs are about what the program reads and
writes, and not about what a crash leaves on the disk. They assume that a file keeps what's written
to it, and that nothing else changes the map's files during a command.

- **Saving never writes over your saved patches,** nor into a region's file that it found to have a
  second name. Regions and the catalog are written only while the map is locked.
- **A stroke, undo or redo commits at most once,** after its writes to regions have reached the
  disk, and counts as done only if that commit succeeded.
- **A stroke saves the patches that it worked out,** and leaves the rest of each region as it was.
  Working out which cells to paint is only tested.
- **Only a blank block gives up lost ground,** and only if it covers all of that ground. A stroke
  that changes any readable patch is added to the history, or doesn't commit.
- **The history picks the right strokes** to undo, redo or forget, and to drop when a new one is
  added. That an undo or redo then brings back the right cells is only tested.
- **Forgetting changes no cell.**
- **Tidying's copy of an undamaged region has every cell as it was.** Tidying takes the most
  wasteful region first, and never removes a file that the catalog or its history names. That it
  measures the right file, and drops no region from the catalog, is only tested.
- **A patch that's read from an undamaged region is the one that was saved.** That such a read
  doesn't fail is only tested.

## What's only tested

`stet test --scripts` runs the tests. These things are tested, and not proved:

- What you type is carried out as you typed it, with the right messages and exit codes.
- Strokes, `show`, `undo`, `redo` and `forget` give the same cells and history as a slow, plain
  model of the map does, in generated games.
- After a kill, a power cut or a disk error, each change is all there or not at all, and none that
  was reported is lost. These failures are simulated, and one script kills the real program.
- Damage is noticed and reported. Checksums catch it as the program runs.
- Commands that run at once take turns, and none holds the others up while it prints.
- Backups, restores, links and permissions behave as this page says.
- Just the strokes that are too large are refused, and the largest allowed ones work.
- Maps that earlier builds wrote still open, and this page's examples print what it shows.

NOTES.md has the rules that must always hold, and the finer points that this page leaves out.
