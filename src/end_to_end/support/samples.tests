// Parts of orders that several tests use.
import /src/toppings { Topping }

pub type FewRings = Int where 0 <= it <= 5
pub type MenuSize = Int where 1 <= it <= 4

pub const ell = "-t 'outline:-100,-100 -20,-100 -20,20 100,20 100,100 -100,100'"
pub const slotted = "-t 'outline:0,0 80,0 80,120 120,120 120,0 200,0 200,200 0,200'"
pub const three_around = "3x40 -s 3 --label polygon:6:100 --toppings lemon,vanilla"

pub const clipped_triangle = "47.5,1.3 72.5,1.3 117.1,78.5 104.6,100.1 15.4,100.1 2.9,78.5"

pub const rounded_hexagon = """
  277.1,69.6 277.5,70 352.5,199.9 352.7,200.4 352.7,200.9 352.7,201.4 352.5,201.9 277.5,331.8
  277.1,332.2 276.7,332.6 276.2,332.8 275.7,332.8 125.7,332.8 125.2,332.8 124.7,332.6 124.3,332.2
  124,331.8 49,201.9 48.8,201.4 48.7,200.9 48.8,200.4 49,199.9 124,70 124.3,69.6 124.7,69.3
  125.2,69.1 125.7,69 275.7,69 276.2,69.1 276.7,69.3
  """

pub const all_toppings = "vanilla,strawberry,pistachio,chocolate,lemon,blueberry"

// What follows a size that names this topping.
pub fn suffix(topping: Topping?) -> Text {
  if topping is some(named) { ":{named.name}" } else { "" }
}
