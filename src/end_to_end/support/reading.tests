// Helpers that read the report's lines back. src/drawing.tests does that for the picture.
import /src/drawing { number }

pub fn cell_named(word: Str) -> Int { (word.to_int() else panic("not a cell's number")) - 1 }

// A negative `percent` is too small.
pub data Miss { cell: Int, diameter: F64, percent: F64, area: F64, target: F64 }

pub fn listed_misses(lines: [Text]) -> List<Miss> {
  lines.filter_map(line => {
    words = line.words().map(word => word.trim_chars(punctuation))
    ["cell", cell, "size", size, "is", percent, "too", way, area, "mm²", "not", target] =
      words else return none
    Miss {
      cell: cell_named(cell),
      diameter: number(size),
      percent: if way == "large" { number(percent) } else { -number(percent) },
      area: number(area),
      target: number(target),
    }
  })
}

const punctuation = ascii_set("()%:,")

// Cells are numbered from 0 here. A length of under 0.01 mm is read as 0.
pub data Match { a: Int, b: Int, topping: Text, length: F64 }

pub fn listed_matches(lines: [Text]) -> List<Match> {
  lines.filter_map(line => {
    words = line.words().list()
    ["cells", a, "and", b, "are", "both", topping, "along", length, ..] = words else return none
    Match {
      a: cell_named(a),
      b: cell_named(b),
      topping: topping.trim_suffix(","),
      length: if length == "under" { 0.0 } else { number(length) },
    }
  })
}
