import ./helpers
import ./item { Item }
import ./options { Rings }
import ./tray { Symmetry }

pub const too_many_cookies = "an order can have at most 100,000 cookies, counting every size"

pub const too_many_rings =
  "a picture can have at most 500,000 rings, which is the number of cookies times --rings"

// What the limits say of an order, without baking it.
fn refusal_of(order: Str, symmetry: Symmetry, rings: Rings) -> Text? {
  items = helpers.kinds(order).map(kind => Item { kind, topping_name: none })
  options = Options { items, symmetry, rings, guides: false, out: none }
  _ = batch_of(options) catch refusal { return refusal.message }
  none
}

test refusal_of {
  "100000x1", 1, 5          => none
  "100001x1", 1, 0          => too_many_cookies
  "60000x30 40000x20", 3, 5 => none
  "60000x30 40001x20", 2, 0 => too_many_cookies
  "3000x30 2000x20", 1, 100 => none
  "3000x30 2001x20", 2, 100 => too_many_rings
  "83333x1", 1, 6           => none
  "83334x1", 1, 6           => too_many_rings
}
