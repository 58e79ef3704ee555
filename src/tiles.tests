test "a run is its tile, and then counts of up to 128 more" {
  expect pack([]).is_empty()
  expect pack(['#', '.', '.', '.', '#']) == ['#', '.', 129, '#']
  expect pack(List.filled(130, blank)) == [' ', 255, 128]
}

test "bytes that aren't tiles, or that repeat nothing, are refused" {
  expect unpack(['#', '\n']) is none
  expect unpack(['#', 127]) is none
  expect unpack([128, '#']) is none
}
