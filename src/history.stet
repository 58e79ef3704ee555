// The strokes that are kept, and which of them have been undone. Their cells are in their files.
import bytes { Bytes }
import ./grid { Point }
import ./region { Blob }

const max_kept = 100

// The command that made a stroke.
pub type Word = paint | block | room | fill

// The corners are those of the smallest rectangle around the cells that the stroke changed.
pub data Entry {
  number: Size,
  word: Word,
  top_left: Point,
  bottom_right: Point,
  patches: Size,  // How many it changed.
  regions: Size,
  index: Blob,  // Where the index is in its file.
}

pub type History {
  pub readonly kept: List<Entry>,  // The oldest is first.
  pub readonly standing: Size,     // The strokes after this many have been undone.
}
  claim @standing <= @kept.size

pub History is Bytes { is_saved = true }

pub table Direction | participle: LogLine | past: Str {
  undo              | "undone"            | "undid"
  redo              | "redone"            | "redid"
}

pub data TooFew { direction: Direction, available: Size }

pub TooFew is Shown {
  fn text(self) -> LogLine {
    "can't {@direction} that many strokes: {@available} can be {@direction.participle}"
  }
}

pub fn History.new() -> History { History { kept: [], standing: 0 } }

pub fn History.keeps(self, number: Size) -> Bool { @kept.any(entry => entry.number == number) }

pub fn History.add(edit self, entry: Entry) {
  claim @has_added(old self, entry)

  var kept = copy @kept[..@standing].last_items(max_kept - 1)
  kept.push(entry)
  self = History { standing: kept.size, kept }
}

// Marks strokes as undone or redone, and returns them in the order that that happens.
pub fn History.travel(edit self, direction: Direction, count: Int) -> List<Entry> {
  require count > 0

  // It forgets nothing. It's refused just when there are too few, and then changes nothing.
  claim @kept == old @kept
  claim fails
    == (count > if direction is :undo { old @standing } else { @kept.size - old @standing })
  claim if fails { @standing == old @standing }

  claim if succeeds { @has_traveled(old self, direction, count, result) }

  from = @standing
  available = if direction is :undo { from } else { @kept.size - from }
  if count > available { fail TooFew { direction, available } }

  @standing = if direction is :undo { from - count } else { from + count }
  if direction is :undo { @kept[@standing..from].reversed() } else { copy @kept[from..@standing] }
}

// The undone strokes are forgotten, and then the oldest if there would be over 100.
pub spec fn History.has_added(self, from: History, entry: Entry) -> Bool {
  @kept.size == min(from.standing + 1, 100)
    and @standing == @kept.size
    and @kept == from.kept[from.standing + 1 - @kept.size..from.standing] + [entry]
}

// Undo takes the latest strokes that stand, newest first. Redo takes the next ones, oldest first.
pub spec fn History.has_traveled(
  self,
  from: History,
  direction: Direction,
  count: Int,
  strokes: [Entry],
) -> Bool {
  @kept == from.kept
    and strokes.size == count
    and @standing == from.standing + (if direction is :undo { -count } else { count })
    and every i, stroke in strokes {
      @kept.get(if direction is :undo { from.standing - 1 - i } else { from.standing + i })
        == stroke
    }
}
