// campaign MAP COMMAND
//
// Exits with 1 if a command was refused, 2 if it was mistyped, and 3 if a file was damaged or
// couldn't be read or written.
import cli
import io
import ./catalog
import ./command { Command }
import ./flood { NotEnclosed }
import ./grid { Area }
import ./store
import ./stroke { Stroke }
import ./tidy

// Keeps an endless tabletop map in the folder MAP. A point is X,Y, with y growing downward. A tile
// is one character, or the word blank.
data Options { map: cli.File, command: Command }

Options is cli.Cli { map as "MAP", command as "COMMAND" }

fn main() -> u8 {
  options = cli.read<Options>("campaign") catch e { return cli.report(e) }
  run(options.map.path(), options.command) catch e {
    exit_code: u8 = if e is NotEnclosed(_) | catalog.FolderError(_) { 1 } else { 3 }
    return io.report(exit_code, "campaign: {e}")
  }

  0
}

fn run(folder: Path, command: Command) {
  match command {
    :new => catalog.create(folder)
    :paint(name, points) => draw(folder, :line(name.tile, points))
    :block(name, a, b) => draw(folder, :block(name.tile, Area.between(a, b)))
    :room(a, b, tiles) => draw(folder, :room(tiles.wall.tile, tiles.floor.tile, Area.between(a, b)))
    :fill(name, start) => draw(folder, :fill(name.tile, start))
    :show(a, b) => show(folder, Area.between(a, b))
    :info => show_usage(folder)
    :tidy(options) => show_tidying(tidy.tidy(folder, min_waste: 1, limit: options.regions))
  }
}

fn draw(folder: Path, stroke: Stroke) {
  match store.apply(folder, stroke) {
    :landed(number, patches, regions) => {
      patch_count = patches.with_noun("patch", "patches")
      say("stroke {number}: {patch_count} in {regions.with_noun("region", "regions")}")
    }
    :unchanged => say("no change")
  }
}

fn show(folder: Path, area: Area) {
  picture = store.picture_of(folder, area)
  io.with_stdout(write => picture.print(write))
}

fn show_usage(folder: Path) {
  turn = catalog.begin_reading(folder)
  (strokes, regions) = (turn.catalog.strokes, tidy.survey(folder, turn.catalog))
  _ = take turn  // A slow printer mustn't hold up the game.

  say("{strokes.with_noun("stroke", "strokes")}, {regions.size.with_noun("region", "regions")}")
  for usage in tidy.choose(regions, min_waste: 0, limit: regions.size) {
    say("region {usage.id.x},{usage.id.y}: {usage.file_bytes} bytes, {usage.wasted_bytes} wasted")
  }
}

fn show_tidying(report: tidy.Report) {
  if report.leftovers > 0 {
    say("removed {report.leftovers.with_noun("leftover file", "leftover files")}")
  }

  for usage in report.tidied {
    say("tidied region {usage.id.x},{usage.id.y}, which wasted {usage.wasted_bytes} bytes")
  }
}

// This isn't buffered, so a kill can't swallow the news of earlier strokes.
fn say(line: Str) { io.write_stdout("{line}\n") }
