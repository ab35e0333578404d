// The cells before rounding, and the guides that show them.
import random
import server/scenarios { run_command }
import /src/drawing { holds_disk }
import /src/geometry { direction }
import /src/helpers { Job, Orbits }
import /src/main { with_tool }
import ./support/reading { cell_named }
import ./support/running { designed }

test "the drawn cells cover the drawn tray once, and have its symmetry" (job: Job) with scenarios {
  set_time_limit(120s)
  with_tool(() => {
    (drawn, _) = designed(job.arguments(1))
    batch = job.batch()
    expect drawn.cells.size == batch.kinds.sum(kind => kind.count)

    var rng = random.new(job.seed)
    for _ in 0..50 {
      p = drawn.page.at(rng.float(), rng.float())
      if drawn.cells.any(cell => geometry.distance_to_edge(cell, p) < 2.0 * drawn.grain) {
        continue
      }

      expect drawn.cells_at(p).size == Int(geometry.contains(drawn.tray, p))
      turned = p.rotate(direction(1, job.shape.symmetry))
      expect drawn.cells_at(p).map(cell => batch.kind(cell))
        == drawn.cells_at(turned).map(cell => batch.kind(cell))
    }
  })
}

test "another seed moves the cells, and not just the toppings" with scenarios {
  with_tool(() => {
    expect designed("4x60 9x30 -s 3").0.cells != designed("4x60 9x30 -s 3 --seed 2").0.cells
  })
}

test "the guides change nothing else in the picture" with scenarios {
  with_tool(() => {
    plain = run_command("4x60 9x30 -s 3").stdout
    guided = run_command("4x60 9x30 -s 3 --guides").stdout
    expect guided.cut_text(`<g id="guides"`).0 + "</svg>\n" == plain
  })
}

test "the guides number the cells as the report does" with scenarios {
  with_tool(() => {
    (drawn, _) = designed("4x60 9x30 -s 3")
    expect drawn.numbers.size == 13
    for (digits, place) in drawn.numbers { expect drawn.cells_at(place) == [cell_named(digits)] }
  })
}

test "a cell that bends around a notch has its number inside it" with scenarios {
  with_tool(() => {
    (drawn, _) = designed("1x59 1x12 -t 'outline:0,0 7,0 7,6 4,6 4,2 3,2 3,6 0,6' --seed 49")
    for (digits, place) in drawn.numbers { expect drawn.cells_at(place) == [cell_named(digits)] }
  })
}

test "each cell's number is well inside it, whatever its shape" (count: Orbits, seed: u16)
    with scenarios {
  set_time_limit(120s)
  with_tool(() => {
    (drawn, _) = designed("{count}x40 -t '{helpers.icicles(seed)}' --rounds 2")
    expect drawn.numbers.size == count
    for (digits, place) in drawn.numbers {
      cell = drawn.cells[cell_named(digits)]
      expect holds_disk(cell, place, 0.4 * geometry.area(cell) / geometry.perimeter(cell))
    }
  })
}
