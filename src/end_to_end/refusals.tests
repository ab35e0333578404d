// Orders that get no picture: what they're told, and that nothing is written.
import server/scenarios { CommandResult, read_file, run_command }
import /src/main { with_tool }
import /src/order { too_many_cookies, too_many_rings }
import ./support/samples { all_toppings, clipped_triangle, slotted }

const no_cells_found = "cookies: no way was found to cut this tray into these cookies, so try another --seed, or sizes that are closer together\n"

const label_is_outside =
  "--label: it has to be wholly inside the tray, without touching the tray's outline"

type Digits = Int where 6 <= it <= 40
type Repeats = Int where 1 <= it <= 300

fn refused(message: Str) -> CommandResult {
  CommandResult { exit_code: 2, stderr: "cookies: {message}\n" }
}

// Each order has to get its message, wherever the picture would have gone.
fn expect_refused_and_nothing_written(cases: [(Text, Text)]) {
  out = each("", "-o old.svg", "-o new.svg")
  with_tool(() => {
    for (order, message) in cases { expect run_command("{order} {out}") == refused(message) }
    expect read_file("old.svg") == "an older picture" and read_file("new.svg") is none
  })
}

test "an order that can't be filled is refused, and nothing is written" with scenarios {
  uneven = "each count has to be a multiple of 6 for that symmetry, apart from one extra cookie for the center"
  not_simple = "--tray: the outline has to enclose an area, without crossing or touching itself"
  not_symmetric = "--tray: the outline doesn't have that symmetry"
  too_small = "the smallest cookie is too small a part of the tray to draw"
  expect_refused_and_nothing_written([
    ("8x40 -s 6", uneven),
    ("7x50 1x20 -s 6", uneven),
    ("6x40 -t 'outline:0,0 200,200 200,0 0,100'", not_simple),
    ("8x40 -s 4 -t oval:3x2", not_symmetric),
    ("8x30 -s 4 -t rectangle:100.05x100", not_symmetric),
    ("1x1e9 1x1", too_small),
    ("1x1000000 1x1", too_small),
  ])
}

test "a value that's out of range is refused" with scenarios {
  arguments =
    each("", "0x5", "5", "5x5 -s 0", "5x5 --tolerance 0", "5x5 --tolerance nan", "5x5 --rounds -1")
  with_tool(() => {
    result = run_command(arguments)
    expect result.exit_code == 2 and result.stdout == ""
  })
}

test "an order beyond a limit is refused, and nothing is written" with scenarios {
  expect_refused_and_nothing_written([
    ("7x60 --rings 101", "--rings must be 0 to 100 (see --help)"),
    ("7x60 --rings 1000000000", "--rings must be 0 to 100 (see --help)"),
    ("7x60 --rings -1", "--rings must be 0 to 100 (see --help)"),
    ("7x60 --rounds 1001", "--rounds must be 0 to 1000 (see --help)"),
    ("7x60 --rounds 1000000000", "--rounds must be 0 to 1000 (see --help)"),
    ("7x60 --rounds -1", "--rounds must be 0 to 1000 (see --help)"),
    ("3000x30 2001x20 --rings 100", too_many_rings),
    ("60000x30 40001x20 -s 2", too_many_cookies),
    ("100000x30 1x60:lemon", too_many_cookies),
    ("100000x30 1x60:mint", too_many_cookies),
    ("6000000x35", too_many_cookies),
    ("4000000000x1", too_many_cookies),
  ])
}

test "a count of billions is told of the limit" with scenarios {
  with_tool(() => {
    expect run_command("5000000000x1") == refused(too_many_cookies)
  })
}

test "counts of any length are told what's wrong with them" (digits: Digits, repeats: Repeats)
    with scenarios {
  count = "9".repeat(digits)
  malformed = "COOKIES must be a count and a diameter, both above 0, as in 6x45 (see --help)"
  with_tool(() => {
    for kind in ["{count}x1", "+{count}x1"] {
      expect run_command("{kind} ".repeat(repeats)) == refused(too_many_cookies)
    }

    for kind in ["-{count}x1", "{count}.5x1", "{"0".repeat(digits)}x1"] {
      expect run_command(kind) == refused(malformed)
    }
  })
}

test "a size that names anything but one topping is refused, and nothing is written"
    with scenarios {
  message = "the topping after a size's colon must be exactly one of {all_toppings}"
  expect_refused_and_nothing_written([
    ("6x60:mint 24x35", message),
    ("6x60: 24x35", message),
    ("24x35 6x60:lemon,vanilla", message),
    ("1x9:lemon '6x60:a\nb'", message),
  ])
}

test "a typed tray with one corner a millimeter out is refused" with scenarios {
  with_tool(() => {
    expect run_command("6x30 -s 3 -t 'outline:{clipped_triangle.replace("47.5,1.3", "47.5,0.3")}'")
      == refused("--tray: the outline doesn't have that symmetry")
  })
}

test "a label that can't be had is refused, and nothing is written" with scenarios {
  bad_place = "--label-at must be two finite numbers, as in 200,40 (see --help)"
  expect_refused_and_nothing_written([
    ("6x40 --label circle:0", "--label: a length has to be a number above 0"),
    ("6x40 --label circle:9 --label-at 150", bad_place),
    ("6x40 --label circle:9 --label-at 150,nan", bad_place),
    ("6x40 --label-at 150,150", "--label-at needs a --label"),
    ("6x40 --label circle:300", label_is_outside),
    ("6x40 --label circle:9 --label-at -20,150", label_is_outside),
    ("20x30 {slotted} --label rectangle:120x30 --label-at 100,60", label_is_outside),
    (
      "1x40 --label circle:9",
      "--label needs at least two cookies, since one would go all the way around it",
    ),
    (
      "6x60 24x35 30x20 -s 6 --label rectangle:120x48",
      "--label: the outline doesn't have that symmetry",
    ),
    (
      "6x40 -s 2 --label circle:9 --label-at 150,150",
      "--label-at can't be used with a symmetry above 1, which keeps the label in the center",
    ),
    (
      "7x60 24x35 30x20 -s 6 --label circle:110",
      "--label leaves no room for a cookie in the center, so each count has to be a multiple of 6",
    ),
  ])
}

// Each order has the fault that it's told of, and one that comes later in the list.
test "an order with several faults is told of the first" with scenarios {
  with_tool(() => {
    for (order, start) in [
      ("6x0 -t blob", "COOKIES must be"),
      ("200000x1 -t blob", "--tray: expected"),
      ("200000x1 -s 6", "an order can have at most"),
      ("8000x1 -s 6 --rings 100", "each count has to be"),
      ("6000x1:mint --rings 100", "a picture can have at most"),
      ("1x40:mint --label circle:9", "the topping after"),
      ("1x40 -s 2 --label circle:9 --label-at 9,9", "--label-at can't be used"),
      ("1x40 -s 2 --label circle:9", "--label needs at least two"),
      ("3x40 -s 2 --label blob", "--label leaves no room"),
      ("1x1e9 1x1 --label circle:900", "--label: it has to be wholly inside"),
    ] {
      result = run_command(order)
      expect result.exit_code == 2 and result.stderr.starts_with("cookies: {start}")
    }
  })
}

// Between two halves, the center cookie's cell would be a strip that's too thin to have corners.
test "when no cells pass the checks, nothing is drawn" with scenarios {
  with_tool(() => {
    expect run_command("1x1 2x50000 -s 2") == CommandResult { exit_code: 1, stderr: no_cells_found }
  })
}

test "an order that no seed can fill is told to try closer sizes" with scenarios {
  with_tool(() => {
    expect run_command("2x4577 1x1 -s 2") == CommandResult { exit_code: 1, stderr: no_cells_found }
    expect run_command("2x457 1x1 -s 2").exit_code == 0
  })
}

test "no cells are found around a label that's too small to have corners" with scenarios {
  order = "12x40 -s {each(1, 3)} --label circle:{each("1e-9", "1e-30", "1e-100")} --rounds 2"
  with_tool(() => {
    expect run_command(order) == CommandResult { exit_code: 1, stderr: no_cells_found }
  })
}
