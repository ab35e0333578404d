// The tray that the cookies fill, and the label that they leave clear.
import ./geometry { Polygon }
import ./label { Place }
import ./outline { Outline }

// How many times the pattern repeats around the center.
pub type Symmetry = Int where 1 <= it <= 360

// The outline has its center of mass at the origin, and its farthest corner at distance 1.
pub type Tray {
  pub readonly outline: Polygon,
  pub readonly symmetry: Symmetry,
  pub readonly radius_mm: F64,
  pub readonly label: Polygon? = none,  // The place that's kept clear of cookies.
}

pub fn Tray.read(description: Str, symmetry: Symmetry) -> Tray {
  shape = Outline.read(description, symmetry)
  Tray { outline: shape.corners, symmetry, radius_mm: shape.radius_mm }
}

pub fn Tray.set_label(edit self, description: Str, place: Place?) {
  require place is none or @symmetry == 1

  @label = label.placed(Outline.read(description, @symmetry), place, @outline, @radius_mm)
}

// The outlines that the cookies lie between. Each has them on its left.
pub fn Tray.rims(self) -> List<Polygon> {
  if @label is some(corners) { [@outline, corners.reversed()] } else { [@outline] }
}

// The area that the cookies share, which leaves out the label.
pub fn Tray.area(self) -> F64 { @rims().sum(rim => geometry.area(rim)) }

pub fn Tray.square_mm(self, area: F64) -> F64 { area * @radius_mm * @radius_mm }
