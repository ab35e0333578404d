import ./helpers { area_mm, is_near }
import ./tray { Tray }

test "an outline may run either way, repeat a corner, or have one on a straight side" {
  corners =
    each("0,0 4,0 4,4 0,4", "0,4 4,4 4,0 0,0", "0,0 4,0 4,0 4,4 0,4 0,0", "0,0 1,0 4,0 4,4 0,4")
  expect is_near(area_mm("outline:{corners}", 4), 16.0)
}

test "an outline that doesn't enclose one area is refused" {
  corners =
    each("", "0,0 1,1", "0,0 1,1 2,2", "0,0 2,2 2,0 0,2", "0,0 5,3 5,0 0,2", "0,0 1e300,0 0,1e300")
  expect Tray.read("outline:{corners}", 1) fails :not_simple
}
