// campaign MAP COMMAND
import cli
import io
import ./catalog
import ./command { Command, Count }
import ./flood { NotEnclosed }
import ./footprint { TooLarge }
import ./forget
import ./grid { Area }
import ./history { CantForget, Direction, History, TooFew }
import ./map_folder { FolderError }
import ./new_map
import ./permissions
import ./picture { Picture }
import ./region
import ./region_file
import ./store
import ./stroke { Stroke }
import ./stroke_file
import ./tidy
import ./turns
import ./undo
import ./view { Info }

// The map's files are changed in no other way, so the claims about these calls cover the program.
claim never uses files except [
  files.read,
  io.make_folders,
  map_folder.open,
  io.Folder.lock,
  io.Folder.sync,
  region.Region.stage,
  permissions.fail_if_protected,
  region_file.remove_file,
  stroke_file.Writer.add,
  stroke_file.Writer.finish,
  stroke_file.remove_file,
  catalog.commit,
]

// A map is only written by whoever has its lock.
claim never uses region.Region.stage except [turns.WritingTurn.stage]
claim never uses catalog.commit except [turns.WritingTurn.commit]
claim never uses stroke_file.Writer.add except [store.apply]
claim never uses stroke_file.Writer.finish except [store.apply]

claim never uses stroke_file.remove_file except [
  stroke_file.Writer.add,
  stroke_file.Writer.finish,
  tidy.tidy,
]

// After a failed commit, a turn can't tell which catalog is live, so it changes nothing more.
claim before region.Region.stage(_, _) inside store.apply, tidy.tidy, undo.travel {
  catalog.commit never failed
}

claim before region_file.remove_file(_, _, _) inside tidy.tidy { catalog.commit never failed }

claim before stroke_file.remove_file(_, _) inside store.apply, tidy.tidy {
  catalog.commit never failed
}

// A file is removed only once the catalog that has no need of it is known to be durable.
claim before region_file.remove_file(_, _, _) inside tidy.tidy { turns.begin_writing returned _ }

claim before stroke_file.remove_file(_, _) inside store.apply, tidy.tidy {
  turns.begin_writing returned _
}

// The exit codes.
const succeeded: u8 = 0
const refused: u8 = 1
const mistyped: u8 = 2
const file_failed: u8 = 3

// The end of a session only tidies a region if that gives back a whole block of the disk.
const worthwhile_waste = 4096

// Keeps an endless tabletop map in the folder MAP. A point is X,Y, with y growing downward. A tile
// is one character, or the word blank.
data Options { map: cli.File, command: Command }

Options is cli.Cli { map as "MAP", command as "COMMAND" }

data AlreadyPlaying {}

AlreadyPlaying is Shown {
  fn text(self) -> LogLine { "a session is already under way" }
}

// The session began on a map, so a missing one has been taken away, perhaps for a restore. Unlike
// naming the wrong folder, that isn't a refusal.
data MapGone {}

MapGone is Shown {
  fn text(self) -> LogLine { "{FolderError.no_map}" }
}

fn main() -> u8 {
  options = cli.read<Options>("campaign") catch e { return cli.report(e) }
  path = options.map.path()
  attempt("campaign", () => {
    if options.command is :play { return play(path) }
    run(path, options.command)
    succeeded
  })
}

// Every failure is reported here, after `prefix`, and gets its exit code. Those that are named are
// refusals. Any other means that a file was damaged, or couldn't be read or written.
fn attempt<E: Shown>(
  prefix: LogLine,
  work: fn() -> u8 fails NotEnclosed | TooLarge | TooFew | CantForget | FolderError | AlreadyPlaying | E,
) -> u8 {
  work() catch e {
    is_refusal = e is NotEnclosed(_) | TooLarge(_) | TooFew(_) | CantForget(_)
      or e is FolderError(_) | AlreadyPlaying(_)
    io.report(if is_refusal { refused } else { file_failed }, "{prefix}: {e}")
  }
}

// A session. It holds the map's lock only during each command, so others can look on or paint too.
// Each command opens the folder afresh, and so gets any backup that has been restored.
fn play(path: Path) -> u8 {
  catalog.fail_if_missing(map_folder.open(path))  // Report a wrong folder before anything is typed.

  var input = io.stdin(), line_number = 0
  while input.read_line() is some(line) {
    line_number += 1
    exit_code = play_line(path, line.utf8_lossy(), "campaign: line {line_number}")

    // A person can try again, but a script's later strokes may depend on the one that failed.
    if exit_code != succeeded and not Terminal.is_terminal(:input) { return exit_code }
  }

  report = tidy.tidy(path, min_waste: worthwhile_waste) catch FolderError(:no_map) {
    fail MapGone {}
  }

  show_tidying(report)
  succeeded
}

fn play_line(path: Path, line: Str, prefix: LogLine) -> u8 {
  if line.is_blank() or line.trim_start().starts_with("#") { return succeeded }
  command = cli.parse<Command>("campaign MAP", line.words().list()) catch e {
    return if e.reason is :help { cli.report(e) } else { io.report(mistyped, "{prefix}: {e}") }
  }

  attempt(prefix, () => {
    run(path, command) catch FolderError(:no_map) { fail MapGone {} }
    succeeded
  })
}

fn run(path: Path, command: Command) {
  // A command opens one folder, once, so it can't change files in two maps.
  claim io.Folder.open_to_edit.calls.size <= 1
  claim never uses io.Folder.open_or_create

  match command {
    :new => new_map.create(path)
    :paint(name, points) => draw(path, :line(name.tile, points))
    :block(name, a, b) => draw(path, :block(name.tile, Area.between(a, b)))
    :room(a, b, tiles) => draw(path, :room(tiles.wall.tile, tiles.floor.tile, Area.between(a, b)))
    :fill(name, start) => draw(path, :fill(name.tile, start))
    :undo(count) => travel(path, :undo, count)
    :redo(count) => travel(path, :redo, count)
    :history => show_history(view.history_of(path))
    :forget(count) => show_forgotten(forget.oldest(path, count.strokes))
    :show(a, b) => show_picture(view.picture_of(path, Area.between(a, b)))
    :info => show_info(view.info_of(path))
    :tidy(options) => show_tidying(tidy.tidy(path, min_waste: 1, limit: options.regions))
    :play => fail AlreadyPlaying {}
  }
}

fn draw(path: Path, stroke: Stroke) {
  match store.apply(path, stroke) {
    :landed(number, patches, regions) => say(summary(number, patches, regions))
    :gave_up(number, patches, regions) =>
      say("{summary(number, patches, regions)}\ngave up lost ground, and emptied the history")
    :unchanged => say("no change")
  }
}

fn travel(path: Path, direction: Direction, count: Count?) {
  for entry in undo.travel(path, direction, count?.strokes else 1) {
    say("{direction.past} {summary(entry.number, entry.patches, entry.regions)}")
  }
}

fn summary(number: Int, patches: Int, regions: Int) -> Text {
  patch_count = patches.with_noun("patch", "patches")
  "stroke {number}: {patch_count} in {regions.with_noun("region", "regions")}"
}

fn show_picture(picture: Picture) { io.with_stdout(write => picture.print(write)) }

fn show_history(history: History) {
  if history.kept.is_empty() { say("no history") }
  for line in reverse listing(history) { say(line) }
}

fn show_forgotten(forgotten: History) {
  for line in listing(forgotten) { say("forgot {line}") }
}

// A line for each stroke, oldest first.
fn listing(history: History) -> List<Text> {
  List.filled_by(history.kept.size, at => {
    entry = history.kept[at]
    mark = if at < history.standing { "" } else { " (undone)" }
    "stroke {entry.number}: {entry.word} at {entry.top_left} {entry.bottom_right}{mark}"
  })
}

fn show_info(info: Info) {
  Info { strokes, regions } = info
  say("{strokes.with_noun("stroke", "strokes")}, {regions.size.with_noun("region", "regions")}")
  for usage in regions {
    say("region {usage.id.x},{usage.id.y}: {usage.file_bytes} bytes, {usage.wasted_bytes} wasted")
  }
}

fn show_tidying(report: tidy.Report) {
  if report.leftovers > 0 {
    say("removed {report.leftovers.with_noun("leftover file", "leftover files")}")
  }

  for usage in report.tidied {
    unit = if usage.wasted_bytes == 1 { "byte" } else { "bytes" }  // `with_noun` would add commas.
    say("tidied region {usage.id.x},{usage.id.y}, which wasted {usage.wasted_bytes} {unit}")
  }
}

// This isn't buffered, so a kill can't swallow the news of earlier strokes.
fn say(line: Str) { io.write_stdout("{line}\n") }
