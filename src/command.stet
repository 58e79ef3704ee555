// The commands, as a player types them. The comments here are the program's help.
import cli
import ./grid { Point }
import ./tiles { Tile, blank }

pub type Command =
  | new  // start a blank map in the folder MAP
  | paint(tile: TileName, points: Points)  // paint one cell, or lines through several
  | block(tile: TileName, corner: Point, opposite: Point)  // paint a solid rectangle
  | room(corner: Point, opposite: Point, RoomTiles)  // stamp a floor with a wall around it
  | fill(tile: TileName, start: Point)  // flood the like cells that are joined to one
  | undo(n: Count?)  // take back the latest stroke that stands, or the latest N
  | redo(n: Count?)  // put back the oldest undone stroke, or the oldest N
  | history  // list the strokes that are kept, newest first
  | forget(n: Count)  // drop the oldest N strokes from the history, for good
  | show(corner: Point, opposite: Point)  // print an area
  | info  // count the strokes, and list each region's size and waste
  | tidy(TidyOptions)  // give wasted space back, the most wasteful region first
  | play  // take commands from standard input, one to a line, and then tidy

pub Command is cli.Cli

pub type Points = List<Point> where it.size > 0

pub data RoomTiles {
  wall: TileName = TileName { tile: '#' },
  floor: TileName = TileName { tile: '.' },
}

pub RoomTiles is cli.Cli { wall as "--wall TILE", floor as "--floor TILE" }

pub data TidyOptions {
  regions: Size?,  // stop after this many
}

pub data Count { strokes: Int } where strokes > 0

pub Count is Shown, FromText {
  misfit = "must be a whole number of 1 or more"

  fn text(self) -> Text { "{@strokes}" }

  fn read(text: Str) -> Count? {
    if text.is_empty() or not text.bytes.all(byte => byte.is_digit()) { return none }

    // A number that overflows isn't mistyped. Like the largest Int, it's more than any history has.
    strokes = text.to_int() else Int.max_value()
    if strokes > 0 { Count { strokes } } else { none }
  }
}

// A tile is typed as itself, except that a space is the word "blank".
pub data TileName { tile: Tile }

pub TileName is Shown, FromText {
  misfit = "must be one printable ASCII character, or the word blank"

  fn text(self) -> Text {
    if @tile == blank { "blank" } else { "{Char(@tile)}" }
  }

  fn read(text: Str) -> TileName? {
    if text == "blank" { return TileName { tile: blank } }
    [byte] = text.bytes else return none
    TileName { tile: try Tile.of(byte) }
  }
}
