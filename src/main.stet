import cli
import io
import ./design { Design, Offset }
import ./report
import ./run
import ./tilt

// Simulates a clock's escapement.
data Options {
  design: cli.File?,  // a JSON file that describes the clock (default: a healthy one)
  tilt: Offset?,      // tilt the catch this many degrees clockwise, in place of the design's tilt
}

Options is cli.Cli { design as "DESIGN", tilt as "--tilt DEGREES" }

fn read_design(options: Options) -> Design {
  clock = if options.design is some(file) {
    design.parse(io.read_text(file.path()))
  } else {
    Design {}
  }

  if options.tilt is some(degrees) { clock.with_tilt(degrees) } else { clock }
}

fn main() -> u8 {
  options = cli.read<Options>("escapement") catch e { return cli.report(e) }
  clock = read_design(options) catch e { return io.report(2, "escapement: {e}") }
  outcome = run.simulate(clock) catch e { return io.report(2, "escapement: {e}") }
  io.write_stdout(report.write(outcome, tilt.suggest(outcome))) catch e {
    return io.report(1, "escapement: {e}")
  }

  0
}
