test "cells to the left of and above the origin have patches and regions of their own" {
  patch = Point { x: -1, y: -33 }.patch()
  expect patch == PatchId { x: -1, y: -2 }
  expect patch.region() == RegionId { x: -1, y: -1 }
  expect patch.slot() == 14 * 16 + 15
  expect offset(-1) == 31
}

test "a point reads back from its text" (point: Point) { expect Point.read("{point}") == point }

test "a point is two whole numbers" {
  expect Point.read(each("", "3", "3,", ",3", "1,2,3", "1.5,2", "9223372036854775808,0")) is none
}

test "an area touches the patches and regions of its cells, and no others" {
  area = Area.between(Point { x: 512, y: 31 }, Point { x: -1, y: 0 })
  (x, y) = (each(-2..=17), each(-1..=1))
  expect area.touches_patch(PatchId { x, y }) == (-1 <= x <= 16 and y == 0)
  expect area.touches_region(RegionId { x, y }) == (-1 <= x <= 1 and y == 0)
}

test "the furthest patches and regions have their corners" {
  (low, high) = (Int.min_value(), Int.max_value())
  patch = Point { x: low, y: high }.patch()
  expect "{patch.area()}" == "{low},{high - 31} {low + 31},{high}"
  expect "{patch.region().area()}" == "{low},{high - 511} {low + 511},{high}"
}
