test "painting changes just the cells of the mask" (mask: Mask) {
  var patch = Patch.blank()
  patch.paint(mask, '#')
  for y in 0..32 {
    for x in 0..32 {
      expect patch.tile_at(x, y) == if (mask[y] >> x) % 2 == 1 { '#' } else { ' ' }
    }
  }

  expect patch.cells_holding('#') == mask
  expect patch.is_blank() == (mask == no_cells)
}

test "a busier patch takes more bytes" {
  var patch = Patch.blank()
  expect patch.pack().size == 9
  patch.paint([0x5555_5555; 32], '#')
  expect patch.pack().size == 1024
}

test "too few or too many cells aren't a patch" {
  expect Patch.unpack(tiles.pack(List.filled(each(0, 1023, 1025), blank))) is none
}
