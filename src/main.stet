import cli
import io
import ./design { Design }
import ./report
import ./run

// Simulates a clock's escapement.
data Options {
  design: cli.File?,  // a JSON file that describes the clock (default: a healthy one)
}

Options is cli.Cli { design as "DESIGN" }

fn read_design(file: cli.File?) -> Design {
  if file is some(named) { design.parse(io.read_text(named.path())) } else { Design {} }
}

fn main() -> u8 {
  options = cli.read<Options>("escapement") catch e { return cli.report(e) }
  clock = read_design(options.design) catch e { return io.report(2, "escapement: {e}") }
  outcome = run.simulate(clock) catch e { return io.report(2, "escapement: {e}") }
  io.write_stdout(report.write(outcome)) catch e { return io.report(1, "escapement: {e}") }
  0
}
