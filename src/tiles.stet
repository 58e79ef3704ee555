// What a cell holds, and how a row of them is packed into bytes.
//
// A packed byte is either a tile, or 128 and above to repeat the tile before it 1 to 128 times.
// So a busy patch takes a byte for each cell at worst, and a plain floor takes nine in all.

// A printable ASCII character.
pub type Tile = u8 where ' ' <= it <= '~'

// What a cell holds until it's painted.
pub const blank: Tile = ' '

const repeat_base = 127
const max_repeats = 128

// The tiles that some packed bytes stand for.
pub spec fn expanded(packed: [u8]) -> [u8] {
  last = packed.last() else return []
  before = expanded(packed[..packed.size - 1])
  if last < 128 { return before + [last] }
  previous = before.last() else return []
  before + repeated_byte(previous, last - 127)
}

pub spec fn is_well_formed(packed: [u8]) -> Bool {
  every at, byte in packed { ' ' <= byte <= '~' or (byte >= 128 and at > 0) }
}

pub fn pack(tiles: [Tile]) -> List<u8> {
  claim is_well_formed(result) and expanded(result) == tiles
  claim result.size <= tiles.size

  var packed = List<u8>(), at = 0
  while at < tiles.size {
    // The bytes so far stand for exactly the tiles that have been passed.
    invariant is_well_formed(packed) and expanded(packed) == tiles[..at]

    repeats = repeats_at(tiles, at)
    packed.push(if repeats == 0 { tiles[at] } else { u8(repeat_base + repeats) })
    at += max(repeats, 1)
  }

  packed
}

// How many tiles from `at` on are the same as the one before it, up to what one byte can say.
fn repeats_at(tiles: [Tile], at: Size) -> Size {
  require at < tiles.size
  claim result <= max_repeats and at + result <= tiles.size
  claim if result > 0 {
    at > 0 and tiles[at..at + result] == repeated_byte(tiles[at - 1], result)
  }

  if at == 0 or tiles[at] != tiles[at - 1] { return 0 }
  ahead = tiles[at..].first_items(max_repeats)

  // Plain ground is common, and is much quicker to compare whole.
  run = [tiles[at - 1]; max_repeats]
  if ahead == run[..ahead.size] { return ahead.size }
  ahead.find_where(tile => tile != tiles[at - 1]) else ahead.size
}

pub fn unpack(packed: [u8]) -> List<Tile>? {
  claim (result is not none) == is_well_formed(packed)
  claim if result is some(tiles) { tiles == expanded(packed) }

  var tiles = List<Tile>()
  for byte in packed {
    if byte > repeat_base {
      tiles.grow_by(byte - repeat_base, try tiles.last())
    } else {
      tiles.push(try Tile.of(byte))
    }
  }

  tiles
}

// Packing loses nothing.
pub proof fn packed_tiles_read_back(tiles: List<Tile>) { claim unpack(pack(tiles)) == tiles }
