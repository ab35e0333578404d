// Vets the options, and refuses an order that's wrong before any baking.
import ./batch { Batch, max_cookies }
import ./options { Options }
import ./refusal { bad_order }
import ./toppings { Menu, Topping }
import ./tray { Tray }

const max_total_rings = 500_000

// `named` has the topping that each size names, if any.
pub data Order { tray: Tray, batch: Batch, named: List<Topping?> }

pub fn Order.vetted(options: Options) -> Order {
  // An order with several faults is told of the first that's found, so these steps have to stay in
  // this sequence. NOTES.md promises that a bad tray, bad counts or a limit win over a bad topping.
  var tray = tray_of(options)
  batch = batch_of(options)
  named = named_toppings(options)
  check_label_options(options, batch)
  add_label(edit tray, options)
  Order { tray, batch, named }
}

fn tray_of(options: Options) -> Tray {
  Tray.read(options.tray, options.symmetry) catch problem {
    fail bad_order("--tray: {problem.message}")
  }
}

fn batch_of(options: Options) -> Batch {
  // Within the limits, counts are refused only if there are none, or they don't suit the symmetry.
  claim fails
    == (options.is_too_large()
      or options.items.is_empty()
      or options.items.sum(item => item.kind.count % options.symmetry) > 1)

  batch = Batch.new(options.items.map(item => item.kind), options.symmetry) catch problem {
    message: Text = match problem {
      :no_cookies => "give at least one size of cookie, as in 6x45 (see --help)"
      :too_many =>
        "an order can have at most {max_cookies.with_commas()} cookies, counting every size"
      :uneven_counts => "each count has to be a multiple of {options.symmetry} for that symmetry, apart from one extra cookie for the center"
    }

    fail bad_order(message)
  }

  if batch.size() * options.rings > max_total_rings {
    fail bad_order(
      "a picture can have at most {max_total_rings.with_commas()} rings, which is the number of cookies times --rings"
    )
  }

  batch
}

fn named_toppings(options: Options) -> List<Topping?> {
  claim fails == options.misnames_topping()

  if options.items.any(item => item.has_unknown_topping()) {
    fail bad_order("the topping after a size's colon must be exactly one of {Menu.full()}")
  }

  options.items.map(item => item.topping())
}

// Refuses a label that can't go with the rest of the order, whatever its shape.
fn check_label_options(options: Options, batch: Batch) {
  proved require batch.symmetry == options.symmetry
    and batch.cookies.size == options.items.sum(item => item.kind.count)
  claim fails == options.misuses_label()

  if options.label is none {
    if options.label_at is not none { fail bad_order("--label-at needs a --label") }
    return
  }

  if options.label_at is not none and options.symmetry > 1 {
    fail bad_order(
      "--label-at can't be used with a symmetry above 1, which keeps the label in the center"
    )
  }

  if batch.size() == 1 {
    fail bad_order("--label needs at least two cookies, since one would go all the way around it")
  }

  if batch.size() % options.symmetry != 0 {
    fail bad_order(
      "--label leaves no room for a cookie in the center, so each count has to be a multiple of {options.symmetry}"
    )
  }
}

fn add_label(edit tray: Tray, options: Options) {
  shape = options.label else return
  tray.set_label(shape, options.label_at) catch problem {
    fail bad_order("--label: {problem.message}")
  }
}
