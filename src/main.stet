// campaign MAP COMMAND
//
// Exits with 1 if a command was refused, 2 if it was mistyped, and 3 if a file was damaged or
// couldn't be read or written.
import cli
import io
import ./catalog
import ./command { Command }
import ./flood { NotEnclosed }
import ./grid { Area }
import ./store
import ./stroke { Stroke }

// Keeps an endless tabletop map in the folder MAP. A point is X,Y, with y growing downward. A tile
// is one character, or the word blank.
data Options { map: cli.File, command: Command }

Options is cli.Cli { map as "MAP", command as "COMMAND" }

fn main() -> u8 {
  options = cli.read<Options>("campaign") catch e { return cli.report(e) }
  run(options.map.path(), options.command) catch e {
    exit_code: u8 = if e is NotEnclosed(_) | catalog.FolderError(_) { 1 } else { 3 }
    return io.report(exit_code, "campaign: {e}")
  }

  0
}

fn run(folder: Path, command: Command) {
  match command {
    :new => catalog.create(folder)
    :paint(name, points) => draw(folder, :line(name.tile, points))
    :block(name, a, b) => draw(folder, :block(name.tile, Area.between(a, b)))
    :room(a, b, tiles) => draw(folder, :room(tiles.wall.tile, tiles.floor.tile, Area.between(a, b)))
    :fill(name, start) => draw(folder, :fill(name.tile, start))
    :show(a, b) => show(folder, Area.between(a, b))
  }
}

fn draw(folder: Path, stroke: Stroke) {
  match store.apply(folder, stroke) {
    :landed(number, patches, regions) => {
      patch_count = patches.with_noun("patch", "patches")
      say("stroke {number}: {patch_count} in {regions.with_noun("region", "regions")}")
    }
    :unchanged => say("no change")
  }
}

fn show(folder: Path, area: Area) {
  picture = store.picture_of(folder, area)
  io.with_stdout(write => picture.print(write))
}

// This isn't buffered, so a kill can't swallow the news of earlier strokes.
fn say(line: Str) { io.write_stdout("{line}\n") }
