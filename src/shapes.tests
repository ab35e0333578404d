import ./helpers { area_mm, is_near }
import ./tray { Tray }

test "shapes have the areas that their sizes say" {
  expect is_near(area_mm("circle:200", 7), 31_416.0)
  expect is_near(area_mm("oval:200x100", 2), 15_708.0)
  expect is_near(area_mm("rectangle:30x20", 2), 600.0)
  expect is_near(area_mm("polygon:6:200", 3), 25_981.0)
  expect is_near(area_mm("star:6:200", 6), 0.7 * 25_981.0)
  expect is_near(area_mm("star:3:200", 3), 0.7 * 12_990.0)
  expect is_near(area_mm("heart:241.42", 1), 35_708.0)
  expect 0.7 * 31_416.0 < area_mm("flower:6:200", 6) < 31_416.0
}

test "a malformed tray is refused" {
  expect Tray.read(each("", "blob:3", "circle", "circle:1:2", "oval:3"), 1) fails :unknown_shape
  expect Tray.read("circle:{each("0", "-1", "nan", "inf", "")}", 1) fails :bad_length
  expect Tray.read("star:{each("2", "361", "x")}:10", 1) fails :bad_count
  expect Tray.read("outline:0,0 1,0 {each("1", "1,x", "1,inf")}", 1) fails :bad_corner
}
