// One item of an order: a size of cookie, which may name its topping, as in 6x60:chocolate.
import ./batch { Kind }
import ./toppings { Topping }

// The topping is kept out of the Kind, so that the baking never sees it. Its name is kept as it was
// typed, so that a wrong one can get a refusal of its own.
pub data Item { kind: Kind, topping_name: Text? }

pub Item is Shown {
  fn text(self) -> Text {
    if @topping_name is some(name) { "{@kind}:{name}" } else { "{@kind}" }
  }
}

pub Item is FromText {
  misfit = Kind.misfit

  fn read(text: Str) -> Item? {
    (kind, topping_name) = text.cut(':')
    Item { kind: try Kind.read(kind), topping_name }
  }
}

pub fn Item.topping(self) -> Topping? {
  claim if result is some(topping) { @topping_name is some(name) and name == topping.name }

  Topping.from_name(try @topping_name)
}

pub fn Item.has_unknown_topping(self) -> Bool { @topping_name is not none and @topping() is none }
