import ./geometry { distance, point }
import ./helpers { is_near, labeled }
import ./tray { Tray }

// In millimeters from the tray's leftmost and topmost points.
fn label_mm(tray: Tray) -> Polygon {
  low = Bounds.of(tray.outline).low
  (tray.label else panic("no label")).map(corner => (corner - low) * tray.radius_mm)
}

// A triangle's center of mass is a third of the way across its box, and a third of the way down.
test "a label's center of mass goes on the tray's, or where it's placed" {
  (place, center) = each(("", point(100.0, 50.0)), ("40,70", point(40.0, 70.0)))
  tray = labeled("outline:-70,20 230,20 -70,170", "outline:500,-9 530,-9 500,6", place)
  expected = [point(-10.0, -5.0), point(20.0, -5.0), point(-10.0, 10.0)]
  for i, corner in label_mm(tray) { expect distance(corner, center + expected[i]) < 1e-9 }
  expect is_near(tray.square_mm(tray.area()), 22_500.0 - 225.0)
}

test "a label's shape and symmetry are judged as a tray's are" {
  expect labeled("circle:300", "blob:3") fails :unknown_shape
  expect labeled("circle:300", "outline:0,0 2,2 2,0 0,2") fails :not_simple
  expect labeled("circle:300", "rectangle:10x10.005", symmetry: 4) fails :not_symmetric
  expect labeled("circle:300", "outline:0,0 1,0 0.5,0.85", symmetry: 3) fails :not_symmetric
  expect labeled("circle:300", "outline:0,0 1,0 0.5,0.866", symmetry: 3).label?.size == 3
  expect labeled("circle:300", "circle:50", symmetry: 7).label?.size == 182
}

fn fits(shape: Str, label: Str, place: Str) -> Bool {
  _ = labeled(shape, label, place) catch :not_inside { return false }
  true
}

const slotted = "outline:0,0 80,0 80,120 120,120 120,0 200,0 200,200 0,200"
const notched = "outline:0,0 100,100 200,0 200,200 0,200"

test fits {
  "circle:300", "circle:299.99", ""            => true
  "circle:300", "circle:300", ""               => false
  "circle:300", "circle:1e99", ""              => false
  "circle:0.1", "circle:0.01", "1e308,-1e308"  => false
  "rectangle:240x160", "rectangle:100x160", "" => false
  "rectangle:240x160", "circle:20", "10.01,80" => true
  "rectangle:240x160", "circle:20", "10,80"    => false
  "rectangle:240x160", "circle:20", "-30,80"   => false
  slotted, "circle:20", "100,60"               => false
  slotted, "rectangle:120x30", "100,60"        => false
  slotted, "rectangle:120x30", "100,135"       => false
  slotted, "rectangle:120x30", "100,135.01"    => true
  notched, "rectangle:120x30", "100,115"       => false
  notched, "rectangle:120x30", "100,115.01"    => true
}

test "a place is two finite numbers" {
  expect Place.read("-1.5,2e1") == Place { mm: point(-1.5, 20.0) }
  expect Place.read(each("", "1", "1,", "1,2,3", "1 2", "x,1", "nan,1", "1,inf", "1e999,1")) is none
}
