// The strokes that are kept, and which of them have been undone. Their cells are in their files.
import bytes { Bytes }
import ./blob { Blob }
import ./grid { Point }

const max_kept = 100

// The command that made a stroke.
pub type Word = paint | block | room | fill

// The corners are those of the smallest rectangle around the cells that the stroke changed.
pub data Entry {
  number: Size,
  word: Word,
  top_left: Point,
  bottom_right: Point,
  patches: Size,  // How many it changed.
  regions: Size,
  index: Blob,  // Where the index is in its file.
}

pub type History {
  pub readonly kept: List<Entry>,  // The oldest is first.
  pub readonly standing: Size,     // The strokes after this many have been undone.
}
  claim @standing <= @kept.size

pub History is Bytes { is_saved = true }

pub table Direction | participle: LogLine | past: Str {
  undo              | "undone"            | "undid"
  redo              | "redone"            | "redid"
}

pub data TooFew { direction: Direction, available: Size }

pub TooFew is Shown {
  fn text(self) -> LogLine {
    "can't {@direction} that many strokes: {@available} can be {@direction.participle}"
  }
}

pub type CantForget = too_few(kept: Size) | splits_undone(standing: Size, kept: Size)

pub CantForget is Shown {
  fn text(self) -> LogLine {
    match self {
      :too_few(kept) => "can't forget that many strokes: {kept} can be forgotten"
      :splits_undone(standing, kept) =>
        "can't forget just some of the undone strokes: {standing} can be forgotten, or all {kept}"
    }
  }
}

pub fn History.new() -> History { History { kept: [], standing: 0 } }

pub fn History.keeps(self, number: Size) -> Bool { @kept.any(entry => entry.number == number) }

pub fn History.add(edit self, entry: Entry) {
  claim @has_added(old self, entry)

  var kept = copy @kept[..@standing].last_items(max_kept - 1)
  kept.push(entry)
  self = History { standing: kept.size, kept }
}

// Marks strokes as undone or redone, and returns them in the order that that happens.
pub fn History.travel(edit self, direction: Direction, count: Int) -> List<Entry> {
  require count > 0

  // It forgets nothing. It's refused just when there are too few, and then changes nothing.
  claim @kept == old @kept
  claim fails
    == (count > if direction is :undo { old @standing } else { @kept.size - old @standing })
  claim if fails { @standing == old @standing }

  claim if succeeds { @has_traveled(old self, direction, count, result) }

  from = @standing
  available = if direction is :undo { from } else { @kept.size - from }
  if count > available { fail TooFew { direction, available } }

  @standing = if direction is :undo { from - count } else { from + count }
  if direction is :undo { @kept[@standing..from].reversed() } else { copy @kept[from..@standing] }
}

// Drops the oldest strokes, and returns them as a history of their own.
pub fn History.forget(edit self, count: Int) -> History {
  require count > 0

  // It's refused just when there are too few, or it would drop only some of the undone ones.
  claim succeeds == (count <= old @standing or count == old @kept.size)
  claim if fails { self == old self }

  claim if succeeds { @has_forgotten(old self, count, result) }

  // Redo never skips a stroke: if there's any left to redo, they all are.
  claim @standing == @kept.size or @kept[@standing..] == (old @kept)[old @standing..]

  if count > @kept.size { fail CantForget.too_few(@kept.size) }

  // A stroke's patches also hold what the strokes before it painted, so it can't be redone alone.
  if @standing < count < @kept.size { fail CantForget.splits_undone(@standing, @kept.size) }

  forgotten = History { kept: copy @kept[..count], standing: min(@standing, count) }
  self = History { kept: copy @kept[count..], standing: @standing - forgotten.standing }
  forgotten
}

// The undone strokes are forgotten, and then the oldest if there would be over 100.
pub spec fn History.has_added(self, from: History, entry: Entry) -> Bool {
  @kept.size == min(from.standing + 1, 100)
    and @standing == @kept.size
    and @kept == from.kept[from.standing + 1 - @kept.size..from.standing] + [entry]
}

// Undo takes the latest strokes that stand, newest first. Redo takes the next ones, oldest first.
pub spec fn History.has_traveled(
  self,
  from: History,
  direction: Direction,
  count: Int,
  strokes: [Entry],
) -> Bool {
  @kept == from.kept
    and strokes.size == count
    and @standing == from.standing + (if direction is :undo { -count } else { count })
    and every i, stroke in strokes {
      @kept.get(if direction is :undo { from.standing - 1 - i } else { from.standing + i })
        == stroke
    }
}

// The history is cut in two after its oldest strokes. Each stroke stands just if it did before.
pub spec fn History.has_forgotten(self, from: History, count: Int, forgotten: History) -> Bool {
  forgotten.kept.size == count
    and forgotten.kept + @kept == from.kept
    and forgotten.standing + @standing == from.standing
    and (forgotten.standing == count or @kept.is_empty())
}
