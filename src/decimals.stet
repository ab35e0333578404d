// Chooses how finely to write numbers.

// The decimal places that it takes to show a difference of `step`, from `least` to `most`.
pub fn places(step: F64, least: Int, most: Int) -> Int {
  (-step.log10()).ceil().to_int_clamped(least, most)
}

expect places(0.02, 0, 9) == 2 and places(0.009, 0, 9) == 3
expect places(50.0, 1, 9) == 1 and places(0.0, 1, 9) == 9
