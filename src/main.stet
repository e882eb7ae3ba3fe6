import cli
import io
import ./clicks { ClickSize }
import ./design { Design, Offset }
import ./film
import ./inspection
import ./picture
import ./repair
import ./report
import ./run
import ./tilt
import ./timing { micros }

// Nothing is ever saved under a name that ends in .json, in any letter case.
claim before io.save_or_print(out, _) {
  if out is some(path) { not path.display().lower_ascii().ends_with(".json") }
}

claim never uses files except [io.read_text, io.is_same_file, io.save_or_print]

// Simulates a clock's escapement. Prints a beat report, and saves a slow-motion SVG.
data Options {
  design: cli.File?,  // a JSON file that describes the clock (default: a healthy one)
  out: cli.File?,     // where to save the SVG (default: clock.svg)
  tilt: Offset?,      // tilt the catch this many degrees clockwise, in place of the design's tilt
  // give a suggested tilt in clicks of the beat screw too, each of this many degrees
  click: ClickSize?,
  deepen: F64?,     // add this many degrees to the depth of both faces (may be negative)
  inspect: Bool,    // end the report by checking the locks, drops and swing, and look for a repair
  from: Start?,     // start the SVG this far into the run (default: near what decided the verdict)
  length: Length?,  // how much of the run the SVG shows (default: four beats)
  slow: Slowdown?,  // how many times slower it plays (default: about 5 seconds a beat)
}

Options is cli.Cli {
  design as "DESIGN"
  out as "-o --out FILE"
  tilt as "--tilt DEGREES"
  click as "--click DEGREES"
  deepen as "--deepen DEGREES"
  inspect as "--inspect"
  from as "--from SECONDS"
  length as "--length SECONDS"
  slow as "--slow TIMES"
}

type Start = F64 where 0.0 <= it <= 1e6, "must be 0 to 1000000"
type Length = F64 where 0.001 <= it <= 1e6, "must be 0.001 to 1000000"
type Slowdown = F64 where 1.0 <= it <= 1e4, "must be 1 to 10000"

// Names for the SVG that could cost the student a design.
table BadOutput | message: LogLine {
  json_name     | ".json is for designs"
  the_design    | "the SVG would replace the design"
}

BadOutput is Shown {
  fn text(self) -> LogLine { "{@message}, so choose another name with --out" }
}

// Returns the design as it's written, provided that saving to `out` can't harm one.
fn read_design(options: Options, out: Path) -> Design {
  if out.display().lower_ascii().ends_with(".json") { fail BadOutput.json_name }

  file = options.design else return Design {}
  clock = design.parse(io.read_text(file.path()))
  if io.is_same_file(file.path(), out) { fail BadOutput.the_design }
  clock
}

data Findings { report: Text, svg: Text }

fn examine(clock: Design, options: Options) -> Findings {
  tilted = if options.tilt is some(degrees) { clock.with_tilt(degrees) } else { clock }
  adjusted = if options.deepen is some(degrees) { tilted.deepened(degrees) } else { tilted }
  outcome = run.simulate(adjusted)
  window = film.choose_window(
    outcome,
    options.from.map(at => micros(at)),
    options.length.map(at => micros(at)),
  )
  shown = film.shoot(outcome, window)
  slowdown = options.slow else (10.0 / clock.period()).ceil()
  advice = tilt.suggest(outcome)
  click_advice = if advice is some(found) and options.click is some(click) {
    some(clicks.suggest(outcome, found.degrees, click))
  } else {
    none
  }

  var text = report.write(outcome, advice, click_advice, shown)
  if options.inspect {
    found = inspection.inspect(outcome)
    text += "\n" + report.inspection_words(outcome, found)
    if not found.passes() {
      text += report.repair_words(repair.find(tilted, advice?.degrees))
    }
  }

  Findings { report: text, svg: picture.draw(outcome, shown, slowdown).xml() }
}

// Inspecting only adds to the end of the report.
pub proof fn inspecting_changes_nothing_else(clock: Design, options: Options) {
  require clock.flaw() is none

  claim if examine(clock, Options { ..options, inspect: false }) returns plain
      and examine(clock, Options { ..options, inspect: true }) returns inspected {
    inspected.svg == plain.svg and inspected.report.starts_with(plain.report)
  }
}

// For what clicks do to the report, see `report.clicks_only_add_a_line`.
pub proof fn clicks_leave_the_picture_alone(clock: Design, options: Options) {
  require clock.flaw() is none

  claim if examine(clock, Options { ..options, click: none }) returns plain
      and examine(clock, options) returns clicked {
    clicked.svg == plain.svg
  }
}

fn main() -> u8 {
  options = cli.read<Options>("escapement") catch e { return cli.report(e) }
  out: Path = if options.out is some(file) { file.path() } else { "clock.svg" }
  findings = examine(read_design(options, out), options) catch e {
    return io.report(2, "escapement: {e}")
  }

  io.save_or_print(out, add => add(findings.svg)) catch e { return io.report(1, "escapement: {e}") }
  io.write_stdout(findings.report) catch e { return io.report(1, "escapement: {e}") }
  0
}
