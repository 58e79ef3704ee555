// Each way to lose ground, and the strokes that may or may not give it up.
import server/scenarios {
  CommandResult, check_all_or_nothing, main_host, remove_file, run_command, write_file,
}
import ./grid { Area, Point }
import ./helpers { at }
import ./model { Model }
import ./shell { bytes_of, failure, files_in, flip, output, with_new_map }

fn corners(area: Area) -> Text {
  "{area.columns.first},{area.rows.first} {area.columns.last},{area.rows.last}"
}

const gave_up = "gave up lost ground, and emptied the history\n"

fn expect_lost_ground(command: Str, lost: Area) {
  result = run_command("map {command}")
  expect result.exit_code == 3 and result.stdout == ""
  expect result.stderr.ends_with("; the lost ground is {corners(lost)}\n")
}

fn damage_report(file: Str, lost: Str) -> CommandResult {
  failure(3, "\"map/{file}\" is damaged; the lost ground is {lost}")
}

test "a damaged or missing file is reported, and isn't printed or painted over" with scenarios {
  with_new_map(() => {
    _ = output("paint x -1,0 0,0")
    flip("map/region.0.0.0", 0)
    for command in ["show -1,0 0,0", "paint o -1,0 0,0", "fill o -1,0"] {
      expect run_command("map {command}") == damage_report("region.0.0.0", "0,0 31,31")
    }

    expect output("show -1,0 -1,0") == "x\n"

    remove_file("map/region.0.0.0")
    expect run_command("map show 0,0 0,0")
      == failure(3, `"map/region.0.0.0": no such file or folder; the lost ground is 0,0 511,511`)

    write_file("map/catalog", "")
    expect run_command("map paint o -1,0") == failure(3, `"map/catalog" is damaged`)
  })
}

test "a file that's cut short by less than its waste is reported too" with scenarios {
  with_new_map(() => {
    for command in ["room 0,0 40,40", "paint x 5,5"] { _ = output(command) }
    saved = bytes_of("map/region.0.0.0")
    write_file("map/region.0.0.0", saved[..saved.size - 20])
    for command in ["show 0,0 0,0", "info", "tidy --regions 0", "play"] {
      expect run_command("map {command}") == damage_report("region.0.0.0", "0,0 511,511")
    }
  })
}

test "info and tidy report a damaged directory" with scenarios {
  with_new_map(() => {
    _ = output("paint x 0,0")
    flip("map/region.0.0.0", -1)
    for command in ["info", "tidy"] {
      expect run_command("map {command}") == damage_report("region.0.0.0", "0,0 511,511")
    }
  })
}

test "erasing all of a lost region gives it up, and the game goes on" with scenarios {
  with_new_map(() => {
    for command in ["room 0,0 4,2", "room 600,0 604,2"] { _ = output(command) }
    write_file("map/region.0.0.0", "junk")

    for command in [
      "block blank 0,0 511,510",
      "block blank -5,-5 600,511",
      "paint x 0,3 2097151,3",
    ] {
      expect run_command("map {command}") == damage_report("region.0.0.0", "0,0 511,511")
    }

    expect output("show 599,0 604,3") == " #####\n #...#\n #####\n      \n"
    expect output("block blank -5,-5 599,511") == "stroke 3: 256 patches in 1 region\n{gave_up}"

    expect output("show 0,0 4,0") == "     \n"
    expect output("show 599,0 604,2") == " #####\n #...#\n #####\n"
    expect output("paint x 0,0 600,0") == "stroke 4: 19 patches in 2 regions\n"
    expect output("tidy").starts_with("tidied region 1,0, ")
    expect output("info").starts_with("4 strokes, 2 regions\n")
  })
}

test "an eraser that would give up lost ground doesn't take an intact room with it" with scenarios {
  with_new_map(() => {
    for command in ["room 0,0 4,2", "room 600,0 604,2"] { _ = output(command) }
    flip("map/region.1.0.0", 0)

    expect run_command("map block blank 0,0 999,999")
      == damage_report("region.1.0.0", "576,0 607,31")
    expect output("show 0,0 4,2") == "#####\n#...#\n#####\n"
    expect output("history").count("stroke") == 2
  })
}

test "one painted cell stops a block from giving ground up, and blank cells don't" with scenarios {
  with_new_map(() => {
    _ = output("play", input: "room 0,0 4,2\nroom 600,0 604,2\npaint + 4,1\n")
    write_file("map/region.1.0.0", "junk")
    expect run_command("map block blank 4,0 1023,511")
      == damage_report("region.1.0.0", "512,0 1023,511")
    expect output("history").count("stroke") == 3
    expect output("undo") == "undid stroke 3: 1 patch in 1 region\n"
    expect output("show 0,0 4,2") == "#####\n#...#\n#####\n"

    expect output("block blank 5,0 2000,2000") == "stroke 4: 256 patches in 1 region\n{gave_up}"

    // The ground is only blank now, so a block over it and the room is an ordinary stroke.
    script = "history\nshow 600,0 604,0\nblock blank 0,0 1023,511\nundo\nshow 0,0 4,2\n"
    expect output("play", input: script).lines() == [
      "no history",
      "     ",
      "stroke 5: 1 patch in 1 region",
      "undid stroke 5: 1 patch in 1 region",
      "#####",
      "#...#",
      "#####",
      "removed 1 leftover file",
    ]
  })
}

// The region to damage.
type Side = Int where -1 <= it <= 0
data Site { x: Side, y: Side }

fn Site.cell(self, x: Int, y: Int) -> Point { at(@x * 512 + x, @y * 512 + y) }

fn Site.file(self) -> Text { "map/region.{@x}.{@y}.0" }

fn Site.saved(self) -> List<u8> { bytes_of(@file()) }

fn Site.view(self) -> Area { Area.between(@cell(-1, 0), @cell(63, 31)) }

// Paints its first two patches, and a cell of the region to its west. The order leaves the
// directory at the start of its file, and the second patch at the end.
fn with_painted(site: Site, scene: fn(Model)) {
  with_new_map(() => {
    var plain = Model {}
    for (tile, from, to) in [
      ("a", site.cell(-1, 0), site.cell(31, 4)),
      ("b", site.cell(-1, 0), site.cell(31, 4)),
      ("c", site.cell(32, 0), site.cell(63, 31)),
    ] {
      _ = output("paint {tile} {from} {to}")
      expect plain.apply(:line(tile[0], [from, to]))
    }

    scene(plain)
  })
}

type Harm = removed | overwritten | cut_short | bad_directory | bad_patch

// Returns the lost ground.
fn Site.damage(self, harm: Harm) -> Area {
  saved = @saved()
  match harm {
    :removed => remove_file(@file())
    :overwritten => write_file(@file(), "junk")
    :cut_short => write_file(@file(), saved[..saved.size - 1])
    :bad_directory => flip(@file(), 0)
    :bad_patch => flip(@file(), -1)
  }

  if harm is :bad_patch { return Area.between(@cell(32, 0), @cell(63, 31)) }
  Area.between(@cell(0, 0), @cell(511, 511))
}

// How far a stroke reaches past one side of the lost ground.
table Margin | cells: Int {
  exact      | 0
  over       | 1
  far        | 40
}

// Left, top, right and bottom.
fn widened(area: Area, margins: [Int]) -> Area {
  Area.between(
    at(area.columns.first - margins[0], area.rows.first - margins[1]),
    at(area.columns.last + margins[2], area.rows.last + margins[3]),
  )
}

fn is_in(area: Area, cell: Point) -> Bool { area.columns.has(cell.x) and area.rows.has(cell.y) }

// All of a site's readable paint is to the west of its lost ground.
fn part_west_of(lost: Area, block: Area) -> Area {
  Area.between(block.top_left(), at(lost.columns.first - 1, block.rows.last))
}

test "a blank block gives up lost ground once it covers no other paint, and the map is healthy" (
  site: Site,
  harm: Harm,
  margins: [Margin; 4],
) with scenarios {
  with_painted(site, before => {
    lost = site.damage(harm)
    block = widened(lost, margins.map(margin => margin.cells))
    var plain = copy before
    plain.cells.retain((cell, _) => not is_in(block, cell))
    others = before.cells.keys().filter(cell => is_in(block, cell) and not is_in(lost, cell))
    if not others.is_empty() {
      expect_lost_ground("block blank {corners(block)}", lost)
      expect output("history").count("stroke") == 3
      _ = output("block blank {corners(part_west_of(lost, block))}")
    }

    (number, patches) = (
      if others.is_empty() { 4 } else { 5 },
      if harm is :bad_patch { "1 patch" } else { "256 patches" },
    )
    expect output("block blank {corners(block)}")
      == "stroke {number}: {patches} in 1 region\n{gave_up}"
    expect output("history") == "no history\n"
    expect output("show {corners(site.view())}") == plain.printed(site.view())

    plain.set(site.cell(40, 0), 'x')
    for command in ["paint x {site.cell(40, 0)}", "info", "tidy", "play"] { _ = output(command) }
    expect output("show {corners(site.view())}") == plain.printed(site.view())
  })
}

// Columns and rows at the edges of the site's paint, its patches and its region.
const columns = [-40, -1, 0, 31, 32, 63, 511, 600]
const rows = [-40, 0, 4, 5, 31, 511]
type Column = Int where 0 <= it < 8
type Row = Int where 0 <= it < 6

test "whatever is damaged, a block that erases readable paint can be undone, or writes nothing" (
  site: Site,
  harm: Harm,
  a: (Column, Row),
  b: (Column, Row),
  is_wide: Bool,
) with scenarios {
  with_painted(site, plain => {
    lost = site.damage(harm)
    var block = Area.between(site.cell(columns[a.0], rows[a.1]), site.cell(columns[b.0], rows[b.1]))
    if is_wide { block = block.join(lost) }
    readable = plain.cells.keys().filter(cell => not is_in(lost, cell))
    before = files_in("map")

    result = run_command("map block blank {corners(block)}")
    if result.exit_code != 0 {
      expect result.exit_code == 3 and files_in("map") == before
    } else if readable.any(cell => is_in(block, cell)) {
      expect output("undo") == "undid {result.stdout}"
    }

    for area in [
      Area.between(site.cell(-1, 0), site.cell(-1, 31)),
      Area.between(site.cell(0, 0), site.cell(31, 31)),
    ] {
      if not lost.covers(area) { expect output("show {corners(area)}") == plain.printed(area) }
    }
  })
}

type Edge = Int where 0 <= it < 4

test "any other stroke that meets lost ground names it, and changes no cell" (
  site: Site,
  harm: Harm,
  margin: Margin,
  short_edge: Edge,
) with scenarios {
  with_painted(site, plain => {
    saved = site.saved()
    lost = site.damage(harm)
    var margins = [margin.cells; 4]
    all = corners(widened(lost, margins))
    margins[short_edge] = -1
    corner = at(lost.columns.first, lost.rows.first)
    for command in [
      "block blank {corners(widened(lost, margins))}",
      "block x {all}",
      "room {all} --wall blank --floor blank",
      "paint blank {site.cell(-1, 0)} {corner}",
      "paint x {corner}",
      "fill blank {corner}",
      "show {corners(lost)}",
      "tidy",
    ] {
      expect_lost_ground(command, lost)
    }

    if harm is not :bad_patch { expect_lost_ground(each("info", "play"), lost) }

    write_file(site.file(), saved)
    expect output("show {corners(site.view())}") == plain.printed(site.view())
    expect output("info").starts_with("3 strokes")
  })
}

test "a block that meets a denied permission gives up nothing" with scenarios {
  site = Site { x: 0, y: 0 }
  with_painted(site, _ => {
    lost = site.damage(:overwritten)
    denied = each(site.file(), "map/region.-1.0.0")
    main_host().edit_disk(disk => { disk.denied = [denied] })
    result = run_command("map block blank -1,0 511,511")
    expect result.exit_code == 3 and result.stderr == "campaign: \"{denied}\": access is denied\n"

    main_host().edit_disk(disk => { disk.denied = [] })
    expect_lost_ground("info", lost)
  })
}

test "each lost patch of a region is given up by itself, and the others stay" with scenarios {
  with_new_map(() => {
    for command in ["paint x 0,0", "paint y 32,0", "paint z 64,0", "tidy"] { _ = output(command) }

    saved = bytes_of("map/region.0.0.1")
    write_file("map/region.0.0.1", saved.replace("x ", "? ").replace("z ", "? "))
    last = Area.between(at(64, 0), at(95, 31))
    expect_lost_ground("block blank 0,0 64,31", last)
    expect output("block blank 0,0 31,31") == "stroke 4: 1 patch in 1 region\n{gave_up}"
    expect_lost_ground("tidy", last)
    expect output("block blank {corners(last)}") == "stroke 5: 1 patch in 1 region\n{gave_up}"
    expect output("show 0,0 64,0") == "{" ".repeat(32)}y{" ".repeat(32)}\n"
  })
}

test "show still prints the patches that a file has kept, if it's cut short" with scenarios {
  site = Site { x: 0, y: 0 }
  with_painted(site, _ => {
    _ = site.damage(:cut_short)
    expect output("show 0,0 2,0") == "bbb\n"
  })
}

test "whatever fails, lost ground is given up in all of the stroke's regions or in none"
    with scenarios {
  (site, harm) = (Site { x: 0, y: 0 }, each(Harm.removed, :overwritten, :bad_patch))
  with_painted(site, _ => {
    _ = site.damage(harm)
    _ = Site { x: -1, y: 0 }.damage(:overwritten)
    if harm is :bad_patch { _ = output("block blank 0,0 31,31") }
    check_all_or_nothing("map block blank -512,0 511,511", reads: [
      "map show -1,0 -1,0",
      "map show 0,0 63,0",
    ])
  })
}
