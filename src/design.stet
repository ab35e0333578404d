// Takes an order from its options to its cells and toppings. The main rules are claimed here.
import ./baking { Baked }
import ./batch { Batch }
import ./options { Options }
import ./order { Order }
import ./picture { Picture }
import ./refusal { Refusal }
import ./toppings { Choice }
import ./tray { Tray }

// All that's worked out before anything is drawn or reported.
pub data Design { tray: Tray, batch: Batch, baked: Baked, choice: Choice }

pub fn Design.new(options: Options) -> Design {
  // An order that's too large is refused before any baking.
  claim if options.is_too_large() {
    fails Refusal { exit_code: 2, .. } and baking.bake never called
  }

  // So is one that can't have a label, or whose label isn't taken by the tray.
  claim if options.misuses_label() or Tray.set_label failed _ {
    fails Refusal { exit_code: 2, .. } and baking.bake never called
  }

  // And so is one with anything but a topping's name after a size's colon.
  claim if options.misnames_topping() {
    fails Refusal { exit_code: 2, .. } and baking.bake never called
  }

  // The cookies are baked around a label just when one was ordered.
  claim before baking.bake(baked_on, _, _) { (baked_on.label is none) == (options.label is none) }
  claim if succeeds { (result.tray.label is none) == (options.label is none) }

  // Whenever no cells are found, both remedies are suggested.
  claim if baking.bake failed :not_found {
    fails Refusal { exit_code: 1, message }
      and message.contains("another --seed")
      and message.contains("sizes that are closer")
  }

  // There's a cell and a topping for each cookie that was ordered, and no others.
  claim if succeeds {
    identical(result.batch.kinds, options.items.map(item => item.kind))
      and result.batch.symmetry == options.symmetry
      and result.baked.tiling.polygons.size == result.batch.cookies.size
      and result.choice.toppings.size == result.batch.cookies.size
  }

  claim if succeeds {
    every at, item in options.items {
      result.batch.cookies.count(cookie => cookie == at) == item.kind.count
    }
  }

  // The misses are judged by the tolerance that was asked for.
  claim if succeeds {
    result.baked.is_measured_against(
      result.batch.targets(result.tray.area()),
      options.tolerance / 100.0,
    )
  }

  // The toppings are as named or else from the list, and the matches are those of these very cells.
  claim if succeeds {
    result.choice.is_as_ordered(
      options.toppings,
      options.items.map(item => item.topping()),
      result.batch,
    )
  }

  claim if succeeds { result.choice.lists_matches_on(result.baked.tiling.borders) }

  // The designer never gets another topping than the one that they typed after a cookie's size.
  claim if succeeds {
    every cookie, at in result.batch.cookies {
      if options.items[at].topping_name is some(name) {
        result.choice.toppings[cookie].name == name
      }
    }
  }

  Order { tray, batch, named } = Order.vetted(options)
  settings = baking.Settings {
    seed: options.seed,
    rounds: options.rounds,
    tolerance: options.tolerance / 100.0,
  }

  baked = baking.bake(tray, batch, settings) catch problem {
    fail match problem {
      :too_small => refusal.bad_order(problem.message)
      :not_found => refusal.no_cells(problem.message)
    }
  }

  choice = toppings.choose(options.toppings, named, batch, baked.tiling.borders, options.seed)
  Design { tray, batch, baked, choice }
}

// Two orders that differ only in the toppings that their sizes name get the same cells and misses.
pub proof fn toppings_move_no_cell(a: Options, b: Options) {
  require identical(a.items.map(item => item.kind), b.items.map(item => item.kind))
  require identical(b, Options { ..a, items: b.items })
  claim if Design.new(a) returns first and Design.new(b) returns second {
    identical(first.baked, second.baked)
  }
}

pub fn Design.draw(self, options: Options) -> Picture {
  style = picture.Style {
    roundness: F64(options.rounding) / 100.0,
    rings: options.rings,
    has_guides: options.guides,
    tolerance: options.tolerance / 100.0,
  }

  picture.draw(@tray, @baked.tiling, @choice.toppings, style)
}
