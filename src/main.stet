// The command: it reads the order, saves or prints the picture, and reports on standard error.
import cli
import io
import ./baking
import ./design { Design }
import ./options { Options }
import ./picture
import ./report

// Nothing beyond the limits is ever baked or drawn.
claim before baking.bake(_, batch, settings) {
  batch.cookies.size <= 100_000 and settings.rounds <= 1000
}

claim before picture.draw(_, tiling, _, style) {
  style.rings <= 100 and tiling.polygons.size * style.rings <= 500_000
}

fn main() -> u8 {
  options = cli.read<Options>("cookies") catch e { return cli.report(e) }
  found = Design.new(options) catch refusal {
    io.print_error("cookies: {refusal.message}")
    return refusal.exit_code
  }

  drawn = found.draw(options)
  lines = report.assemble(found, drawn, options.tolerance)
  io.save_or_print(options.out?.path(), add => add(drawn.svg)) catch e {
    return io.report(3, "cookies: the picture wasn't written: {e}")
  }

  io.print_error(lines.join("\n"))
  0
}
