// The command line. The comments on Options and its fields are the text of --help.
import cli
import ./item { Item }
import ./label { Place }
import ./toppings { Menu }
import ./tray { Symmetry }

pub type Rounding = Int where 0 <= it <= 90
pub type Rings = Int where 0 <= it <= 100
pub type Rounds = Int where 0 <= it <= 1000
pub type Percent = F64 where 0.0 < it <= 100.0, "has to be above 0, and at most 100"

// Fills a tray with cookies that have spread into each other, and draws it as SVG.
// Give each size of cookie as COUNTxDIAMETER, as in: cookies 7x60 24x35 30x20 -s 6 -o tray.svg
// To give a size its own topping, write COUNTxDIAMETER:TOPPING, as in 7x60:chocolate.
// An order can have at most 100,000 cookies, and 500,000 rings in all (cookies times --rings).
pub data Options {
  items: List<Item>,
  // in mm: circle:W, oval:WxH, rectangle:WxH, polygon:SIDES:W, star:POINTS:W, flower:PETALS:W,
  // heart:W or 'outline:X,Y X,Y ...'
  tray: Text = "circle:300",
  label: Text? = none,  // leave a clear place for a label, of any shape that --tray takes
  // put the label's center X mm right of the tray's leftmost point and Y mm below its topmost,
  // instead of on the tray's center
  label_at: Place? = none,
  symmetry: Symmetry = 1,        // how many times the pattern repeats around the center
  toppings: Menu = Menu.full(),  // the toppings for the sizes that name none
  tolerance: Percent = 1.0,      // how far a cell's area may be from its share
  rounding: Rounding = 55,       // how round the corners are, in percent
  rings: Rings = 2,              // how many rings to pipe on each cookie
  guides: Bool,                  // also draw the cells before rounding, with their numbers
  rounds: Rounds = 60,           // how many times to move the centers and adjust the weights
  seed: Int = 1,                 // chooses how the disks are scattered
  out: cli.File?,                // save the picture here instead of printing it
}

pub Options is cli.Cli {
  items as "COOKIES",
  tray as "-t --tray SHAPE",
  label as "--label SHAPE",
  label_at as "--label-at X,Y",
  symmetry as "-s --symmetry",
  toppings as "--toppings LIST",
  tolerance as "--tolerance PERCENT",
  out as "-o --out"
}

// The rest of this file defines terms for the claims about refusals. It repeats order.stet's rules
// on purpose, so that one slip can't change both.
pub spec fn Options.is_too_large(self) -> Bool {
  cookies = @items.sum(item => item.kind.count)
  cookies > 100_000 or cookies * @rings > 500_000
}

// A label needs two cookies or more, and none in the center. A place needs a label, and no
// symmetry.
pub spec fn Options.misuses_label(self) -> Bool {
  cookies = @items.sum(item => item.kind.count)
  (@label is not none and (cookies == 1 or cookies % @symmetry != 0))
    or (@label_at is not none and (@label is none or @symmetry > 1))
}

pub spec fn Options.misnames_topping(self) -> Bool {
  any item in @items {
    item.topping_name is some(name)
      and name is not "vanilla" | "strawberry" | "pistachio" | "chocolate" | "lemon" | "blueberry"
  }
}
