// The command: it reads the order, saves or prints the picture, and reports on standard error.
import cli
import io
import parallel
import ./baking { Baked }
import ./batch { Batch, Kind, max_cookies }
import ./extent
import ./item { Item }
import ./label { Place }
import ./picture { Picture }
import ./report
import ./toppings { Choice, Menu, Topping }
import ./tray { Symmetry, Tray }

const max_total_rings = 500_000

type Rounding = Int where 0 <= it <= 90
type Rings = Int where 0 <= it <= 100
type Rounds = Int where 0 <= it <= 1000
type Percent = F64 where 0.0 < it <= 100.0, "has to be above 0, and at most 100"

// Fills a tray with cookies that have spread into each other, and draws it as SVG.
// Give each size of cookie as COUNTxDIAMETER, as in: cookies 7x60 24x35 30x20 -s 6 -o tray.svg
// To give a size its own topping, write COUNTxDIAMETER:TOPPING, as in 7x60:chocolate.
// An order can have at most 100,000 cookies, and 500,000 rings in all (cookies times --rings).
data Options {
  items: List<Item>,
  // in mm: circle:W, oval:WxH, rectangle:WxH, polygon:SIDES:W, star:POINTS:W, flower:PETALS:W,
  // heart:W or 'outline:X,Y X,Y ...'
  tray: Text = "circle:300",
  label: Text? = none,  // leave a clear place for a label, of any shape that --tray takes
  // put the label's center X mm right of the tray's leftmost point and Y mm below its topmost,
  // instead of on the tray's center
  label_at: Place? = none,
  symmetry: Symmetry = 1,        // how many times the pattern repeats around the center
  toppings: Menu = Menu.full(),  // the toppings for the sizes that name none
  tolerance: Percent = 1.0,      // how far a cell's area may be from its share
  rounding: Rounding = 55,       // how round the corners are, in percent
  rings: Rings = 2,              // how many rings to pipe on each cookie
  guides: Bool,                  // also draw the cells before rounding, with their numbers
  rounds: Rounds = 60,           // how many times to move the centers and adjust the weights
  seed: Int = 1,                 // chooses how the disks are scattered
  out: cli.File?,                // save the picture here instead of printing it
}

Options is cli.Cli {
  items as "COOKIES",
  tray as "-t --tray SHAPE",
  label as "--label SHAPE",
  label_at as "--label-at X,Y",
  symmetry as "-s --symmetry",
  toppings as "--toppings LIST",
  tolerance as "--tolerance PERCENT",
  out as "-o --out"
}

// Nothing beyond the limits is ever baked or drawn.
claim before baking.bake(_, batch, settings) {
  batch.cookies.size <= 100_000 and settings.rounds <= 1000
}

claim before picture.draw(_, tiling, _, style) {
  style.rings <= 100 and tiling.polygons.size * style.rings <= 500_000
}

spec fn Options.is_too_large(self) -> Bool {
  cookies = @items.sum(item => item.kind.count)
  cookies > 100_000 or cookies * @rings > 500_000
}

// A label needs two cookies or more, and none in the center. A place needs a label, and no
// symmetry.
spec fn Options.misuses_label(self) -> Bool {
  cookies = @items.sum(item => item.kind.count)
  (@label is not none and (cookies == 1 or cookies % @symmetry != 0))
    or (@label_at is not none and (@label is none or @symmetry > 1))
}

spec fn Options.misnames_topping(self) -> Bool {
  any item in @items {
    item.topping_name is some(name)
      and name is not "vanilla" | "strawberry" | "pistachio" | "chocolate" | "lemon" | "blueberry"
  }
}

// An order that can't be filled as it stands.
data Refusal { exit_code: u8, message: Text }

fn Options.kinds(self) -> List<Kind> { @items.map(item => item.kind) }

fn Options.named_toppings(self) -> List<Topping?> {
  claim fails == @misnames_topping()

  if @items.any(item => item.has_unknown_topping()) {
    fail Refusal {
      exit_code: 2,
      message: "the topping after a size's colon must be exactly one of {Menu.full()}",
    }
  }

  @items.map(item => item.topping())
}

fn Options.batch(self) -> Batch {
  // Within the limits, counts are refused only if there are none, or they don't suit the symmetry.
  claim fails
    == (@is_too_large() or @items.is_empty() or @items.sum(item => item.kind.count % @symmetry) > 1)

  batch = Batch.new(@kinds(), @symmetry) catch problem {
    message: Text = match problem {
      :no_cookies => "give at least one size of cookie, as in 6x45 (see --help)"
      :too_many =>
        "an order can have at most {max_cookies.with_commas()} cookies, counting every size"
      :uneven_counts => "each count has to be a multiple of {@symmetry} for that symmetry, apart from one extra cookie for the center"
    }

    fail Refusal { exit_code: 2, message }
  }

  if batch.size() * @rings > max_total_rings {
    fail Refusal {
      exit_code: 2,
      message: "a picture can have at most {max_total_rings.with_commas()} rings, which is the number of cookies times --rings",
    }
  }

  batch
}

// Why a label can't go with the rest of the order, whatever its shape.
fn Options.label_clash(self, batch: Batch) -> Text? {
  proved require batch.symmetry == @symmetry
    and batch.cookies.size == @items.sum(item => item.kind.count)
  claim (result is not none) == @misuses_label()

  if @label is none {
    return if @label_at is none { none } else { "--label-at needs a --label" }
  }

  if @label_at is not none and @symmetry > 1 {
    return "--label-at can't be used with a symmetry above 1, which keeps the label in the center"
  }

  if batch.size() == 1 {
    return "--label needs at least two cookies, since one would go all the way around it"
  }

  if batch.size() % @symmetry != 0 {
    return "--label leaves no room for a cookie in the center, so each count has to be a multiple of {@symmetry}"
  }

  none
}

// All that's worked out before anything is drawn or reported.
data Design { tray: Tray, batch: Batch, baked: Baked, choice: Choice }

fn design(options: Options) -> Design {
  // An order that's too large is refused before any baking.
  claim if options.is_too_large() {
    fails Refusal { exit_code: 2, .. } and baking.bake never called
  }

  // So is one that can't have a label, or whose label isn't taken by the tray.
  claim if options.misuses_label() or Tray.set_label failed _ {
    fails Refusal { exit_code: 2, .. } and baking.bake never called
  }

  // And so is one with anything but a topping's name after a size's colon.
  claim if options.misnames_topping() {
    fails Refusal { exit_code: 2, .. } and baking.bake never called
  }

  // The cookies are baked around a label just when one was ordered.
  claim before baking.bake(baked_on, _, _) { (baked_on.label is none) == (options.label is none) }
  claim if succeeds { (result.tray.label is none) == (options.label is none) }

  // Whenever no cells are found, both remedies are suggested.
  claim if baking.bake failed :not_found {
    fails Refusal { exit_code: 1, message }
      and message.contains("another --seed")
      and message.contains("sizes that are closer")
  }

  // There's a cell and a topping for each cookie that was ordered, and no others.
  claim if succeeds {
    identical(result.batch.kinds, options.items.map(item => item.kind))
      and result.batch.symmetry == options.symmetry
      and result.baked.tiling.polygons.size == result.batch.cookies.size
      and result.choice.toppings.size == result.batch.cookies.size
  }

  claim if succeeds {
    every at, item in options.items {
      result.batch.cookies.count(cookie => cookie == at) == item.kind.count
    }
  }

  // The misses are judged by the tolerance that was asked for.
  claim if succeeds {
    result.baked.is_measured_against(
      result.batch.targets(result.tray.area()),
      options.tolerance / 100.0,
    )
  }

  // The toppings are as named or else from the list, and the matches are those of these very cells.
  claim if succeeds {
    result.choice.is_as_ordered(
      options.toppings,
      options.items.map(item => item.topping()),
      result.batch,
    )
  }

  claim if succeeds { result.choice.lists_matches_on(result.baked.tiling.borders) }

  // The designer never gets another topping than the one that they typed after a cookie's size.
  claim if succeeds {
    every cookie, at in result.batch.cookies {
      if options.items[at].topping_name is some(name) {
        result.choice.toppings[cookie].name == name
      }
    }
  }

  var tray = Tray.read(options.tray, options.symmetry) catch problem {
    fail Refusal { exit_code: 2, message: "--tray: {problem.message}" }
  }

  batch = options.batch()
  named = options.named_toppings()
  if options.label_clash(batch) is some(message) { fail Refusal { exit_code: 2, message } }
  if options.label is some(shape) {
    tray.set_label(shape, options.label_at) catch problem {
      fail Refusal { exit_code: 2, message: "--label: {problem.message}" }
    }
  }

  settings = baking.Settings {
    seed: options.seed,
    rounds: options.rounds,
    tolerance: options.tolerance / 100.0,
  }

  baked = baking.bake(tray, batch, settings) catch problem {
    fail Refusal { exit_code: if problem is :too_small { 2 } else { 1 }, message: problem.message }
  }

  choice = toppings.choose(options.toppings, named, batch, baked.tiling.borders, options.seed)
  Design { tray, batch, baked, choice }
}

// Two orders that differ only in the toppings that their sizes name get the same cells and misses.
pub proof fn toppings_move_no_cell(a: Options, b: Options) {
  require identical(a.items.map(item => item.kind), b.items.map(item => item.kind))
  require identical(b, Options { ..a, items: b.items })
  claim if design(a) returns first and design(b) returns second {
    identical(first.baked, second.baked)
  }
}

fn Design.draw(self, options: Options) -> Picture {
  style = picture.Style {
    roundness: F64(options.rounding) / 100.0,
    rings: options.rings,
    has_guides: options.guides,
    tolerance: options.tolerance / 100.0,
  }

  picture.draw(@tray, @baked.tiling, @choice.toppings, style)
}

fn Design.report(self, drawn: Picture, options: Options) -> List<Text> {
  claim result.size
    == 2
      + @baked.misses.size
      + @choice.matches.size
      + drawn.icing_pieces.count(pieces => pieces > 1)
      + @baked.tiling.polygons.count(cell => extent.if_thin(cell) is not none)
      + Int(@tray.label is not none)

  thin = parallel.map(@baked.tiling.polygons, cell => extent.if_thin(cell))
  report.areas(@baked, @tray, @batch, options.tolerance)
    + report.matches(@choice, @baked.tiling.borders, @tray)
    + report.shapes(drawn.icing_pieces, thin, @tray)
    + report.label(@tray)
}

fn main() -> u8 {
  options = cli.read<Options>("cookies") catch e { return cli.report(e) }
  found = design(options) catch refusal {
    io.print_error("cookies: {refusal.message}")
    return refusal.exit_code
  }

  drawn = found.draw(options)
  lines = found.report(drawn, options)
  io.save_or_print(options.out?.path(), add => add(drawn.svg)) catch e {
    return io.report(3, "cookies: the picture wasn't written: {e}")
  }

  io.print_error(lines.join("\n"))
  0
}
