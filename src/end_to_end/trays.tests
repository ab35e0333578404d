// The tray is drawn as it was ordered.
import server/scenarios
import /src/geometry { Bounds, distance, point }
import /src/main { with_tool }
import ./support/running { designed }
import ./support/samples { clipped_triangle, rounded_hexagon }

test "the tray is drawn at its real size, on a page that's a little larger" with scenarios {
  (shape, width, height) = each(
    ("circle:300", 300.0, 300.0),
    ("oval:90x40", 90.0, 40.0),
    ("rectangle:200x1200", 200.0, 1200.0),
    ("polygon:4:50", 50.0, 50.0),
    ("star:4:70", 70.0, 70.0),
    ("flower:8:260", 260.0, 260.0),
    ("heart:100", 100.0, 91.42),
    ("outline:10,10 90,10 10,70", 80.0, 60.0),
  )
  with_tool(() => {
    (drawn, _) = designed("1x10 -t '{shape}' --rounds 0")
    tray = Bounds.of(drawn.tray)
    expect distance(tray.high - tray.low, point(width, height)) < 1e-3 * width
    for border in [tray.low - drawn.page.low, drawn.page.high - tray.high] {
      expect [border.x, border.y].all(side => 0.02 < side / max(width, height) < 0.05)
    }
  })
}

test "a typed outline isn't mirrored or turned" with scenarios {
  with_tool(() => {
    (drawn, _) = designed("1x10 -t 'outline:0,0 80,0 0,60'")
    low = Bounds.of(drawn.tray).low
    for corner in [point(0.0, 0.0), point(80.0, 0.0), point(0.0, 60.0)] {
      expect drawn.tray.any(p => distance(p - low, corner) < 0.01)
    }
  })
}

test "a typed tray or label that's near its symmetry is drawn from any first corner"
    with scenarios {
  set_time_limit(120s)
  (order, outline) =
    each(("6x30 -s 3 -t", clipped_triangle), ("12x30 -s 6 -t circle:500 --label", rounded_hexagon))
  corners = outline.words().list()
  with_tool(() => {
    for first in 0..corners.size {
      (_, lines) = designed("{order} 'outline:{(corners[first..] + corners[..first]).join(" ")}'")
      expect lines[0].ends_with("all within 1% of their areas")
      expect lines.any(line => line.starts_with("the label takes")) == order.ends_with("--label")
    }
  })
}
