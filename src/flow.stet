// Works out how to change the weights so that given amounts of area flow between the cells.

// Raising the weight of `a` above that of `b` by 1 moves `rate` of area from `b` to `a`.
pub data Link { a: Size, b: Size, rate: F64 }

// Returns changes of weight that bring each node about the area that it `wants`. The wants have to
// add up to 0. This is the conjugate gradient method, on the links' Laplacian matrix.
pub fn weight_changes(links: [Link], wants: [F64]) -> List<F64> {
  count = wants.size
  var total_rates = List.filled(count, 0.0)
  for link in links {
    total_rates[link.a] += link.rate
    total_rates[link.b] += link.rate
  }

  var changes = List.filled(count, 0.0), heading = List.filled(count, 0.0), unmet = copy wants
  var first_error = 0.0, last_error = 0.0
  for step in 0..2 * count {
    guess =
      List.filled_by(count, i => if total_rates[i] > 0.0 { unmet[i] / total_rates[i] } else { 0.0 })
    error = dot(guess, unmet)
    if step == 0 { first_error = error }

    // The links only describe small changes, so a closer answer would be wasted.
    if error <= 1e-6 * first_error { break }

    momentum = if step == 0 { 0.0 } else { error / last_error }
    for i in 0..count { heading[i] = guess[i] + momentum * heading[i] }
    gains = gains_from(links, heading)
    stiffness = dot(heading, gains)
    if stiffness <= 0.0 { break }

    for i in 0..count {
      changes[i] += heading[i] * error / stiffness
      unmet[i] -= gains[i] * error / stiffness
    }

    last_error = error
  }

  changes
}

fn gains_from(links: [Link], changes: [F64]) -> List<F64> {
  var gains = List.filled(changes.size, 0.0)
  for link in links {
    moved = link.rate * (changes[link.a] - changes[link.b])
    gains[link.a] += moved
    gains[link.b] -= moved
  }

  gains
}

fn dot(a: [F64], b: [F64]) -> F64 {
  var sum = 0.0
  for i, x in a { sum += x * b[i] }
  sum
}

test "area flows along a chain" {
  links = [Link { a: 0, b: 1, rate: 2.0 }, Link { a: 1, b: 2, rate: 0.5 }]
  changes = weight_changes(links, [1.0, 0.0, -1.0])
  expect (changes[0] - changes[1] - 0.5).abs() < 1e-9
  expect (changes[1] - changes[2] - 2.0).abs() < 1e-9
}

expect weight_changes([], [0.0]) == [0.0]
