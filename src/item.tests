fn item(text: Str) -> Item { Item.read(text) else panic("not an item") }

test "a size may end with any one topping" {
  topping = each(Topping.all)
  named = item("6x45.5:{topping.name}")
  expect named.kind == Kind { count: 6, diameter: 45.5 } and "{named}" == "6x45.5:{topping.name}"
  expect named.topping() == topping and not named.has_unknown_topping()
}

test "a size needn't name a topping" {
  plain = item("6x60")
  expect plain.topping() is none and not plain.has_unknown_topping() and "{plain}" == "6x60"
}

test "anything else after the colon is an unknown topping" {
  name =
    each("", "mint", "lemon,vanilla", "lemon,", "Lemon", " lemon", "lem", ":lemon", "lemon:lemon")
  expect item("6x60:{name}").has_unknown_topping()
}

test "a topping doesn't make up for a bad size" {
  expect Item.read(each(":lemon", "6:lemon", "6x:lemon", "0x60:lemon", "6:lemonx60")) is none
}
