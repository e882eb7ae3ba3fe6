// Puts a run into words.
import ./beats { Limp }
import ./clicks { ClickAdvice }
import ./design { Side }
import ./diagnosis
import ./film { Film }
import ./hundredths { rounded_down }
import ./inspection { BothFaces, Fault, Inspection, Measures }
import ./repair { Repair }
import ./run { Run }
import ./tally { Release }
import ./tilt { Advice }
import ./timing { Micros, seconds }

pub fn write(run: Run, advice: Advice?, click_advice: ClickAdvice?, film: Film) -> Text {
  findings(run, advice) + click_words(run, click_advice) + "\n" + details(run, film)
}

// Clicks put their line after the suggestion, and leave the rest of the report alone.
pub proof fn clicks_only_add_a_line(
  run: Run,
  advice: Advice?,
  click_advice: ClickAdvice?,
  film: Film,
) {
  claim if write(run, advice, none, film) returns plain
      and write(run, advice, click_advice, film) returns clicked
      and findings(run, advice) returns before
      and click_words(run, click_advice) returns line
      and details(run, film) returns after {
    plain.bytes == before.bytes + ['\n'] + after.bytes
      and clicked.bytes == before.bytes + line.bytes + ['\n'] + after.bytes
  }
}

fn findings(run: Run, advice: Advice?) -> Text {
  paragraphs([outcome(run), beat_times(run), tilt_words(run, advice)])
}

fn details(run: Run, film: Film) -> Text {
  paragraphs([count(run), phase_list(film), skip_log(run)])
}

fn paragraphs(parts: [Text]) -> Text { parts.filter(part => not part.is_empty()).join("\n") }

pub fn time(at: Micros) -> Text { "{seconds(at).to_fixed(3)} s" }

// A limp is counted in hundredths of a percent.
fn percent(limp: Int) -> Text { "{(F64(limp) / 100.0).to_fixed(2)}%" }

fn outcome(run: Run) -> Text {
  swing = "{run.reach.swing().to_fixed(2)}° each way"
  detail = match run.ending {
    :settled => "Its swing has settled at {swing} after {time(run.length)}."
    :unsettled => "Its swing is {swing} after {time(run.length)}, and hasn't settled."
    :ran_away => "By {time(run.length)}, the wheel had spun a whole turn with every tooth skipping."
    :stopped => why_it_stopped(run)
  }

  var text = "The clock {run.verdict().words}.\n{detail}\n"
  if run.knocks.first() is some(first) {
    text += "The wheel halted the pendulum {run.knocks.size.with_noun("time", "times")}, first at {time(first)}.\n"
  }

  text
}

fn why_it_stopped(run: Run) -> Text {
  when = if run.ledger.releases.last() is some(release) {
    "No tooth is released after {time(release.time)}"
  } else {
    "No tooth is ever released"
  }

  match diagnosis.cause_of_stop(run) {
    :jammed => "{when}: the catch jams against the wheel."
    :rests_on_tip(side) =>
      "{when}: the swing barely clears the {side} face, which comes to rest on the tooth's tip."
    :falls_short(side) => {
      needed = run.design.face(side).depth_degrees.to_fixed(3)
      reached = run.reach.withdrawal(side).to_fixed(3)
      "{when}: the {side} face lets go at {needed}°, and the catch turns only to {reached}°."
    }
    :unknown => "{when}, though the swing is wide enough. Check the drive, the span, and the faces' widths and lifts."
  }
}

fn beat_times(run: Run) -> Text {
  last = run.last_beats()
  limp = run.limp() else return "There are too few beats to compare.\n"
  var text = "The last {last.size} beats\n"
  for side in Side.all {
    if beats.mean_seconds(last, side) is some(mean) {
      text += row("on the {side} face", "{mean.to_fixed(4)} s")
    }
  }

  text + row("limp", "{limp_words(limp)} (up to {percent(beats.even_limit)} is even)")
}

fn limp_words(limp: Limp) -> Text {
  "{percent(limp.mean)} on average, {percent(limp.worst)} at worst"
}

fn tilt_words(run: Run, advice: Advice?) -> Text {
  if advice is some(found) {
    change = found.degrees - run.design.anchor.tilt_degrees
    "Suggestion: turn the catch {change.abs().to_fixed(2)}° {way(change > 0.0)} (--tilt {found.degrees.to_fixed(2)}).\n"
      + "Run again with that tilt, the limp was {limp_words(found.limp)}.\n"
  } else if run.limp() is none {
    "No tilt is suggested: none was found that makes the clock tick evenly.\n"
  } else if run.limp()?.is_even() == false {
    "No tilt is suggested: none was found that keeps the clock going more evenly, with no skips.\n"
  } else {
    ""
  }
}

fn click_words(run: Run, click_advice: ClickAdvice?) -> Text {
  found = click_advice else return ""
  what = if found.turn is some(turn) {
    noun = if turn.count == 1 { "click" } else { "clicks" }
    "turn it {turn.count} {noun} {way(turn.is_clockwise)} (--tilt {turn.tilt})"
  } else if run.limp() is none {
    "no turn is suggested: the nearest click wasn't found to make the clock tick evenly"
  } else {
    "no turn is suggested: the nearest click wasn't found to keep the clock going more evenly"
  }

  "With clicks of {found.click_size}°, {what}.\n"
}

fn way(is_clockwise: Bool) -> Str {
  if is_clockwise { "clockwise" } else { "counterclockwise" }
}

fn count(run: Run) -> Text {
  released = run.ledger.releases.size
  marks = run.design.beats_per_turn()
  sink = "{run.deepest_sink.to_fixed(5)} mm (the tolerance is {run.design.tolerance_mm} mm)"
  "The whole run\n"
    + row("teeth released", "{released}, so the hand is at mark {released % marks} of {marks}")
    + row("teeth skipped", "{run.ledger.skips().size}")
    + row("deepest sink", sink)
}

fn phase_list(film: Film) -> Text {
  var text = "Phases in the SVG\n"
  for at, span in film.spans {
    length = (F64(film.span_end(at) - span.start) / 1000.0).to_fixed(1)
    place = if span.side is some(side) { " on the {side} face" } else { "" }
    text += row(time(span.start), "{length.pad_start(7)} ms  {span.phase.label}{place}")
  }

  text
}

// A short tooth makes others skip by leaving early, so each line also names the tooth before.
fn skip_log(run: Run) -> Text {
  var lines = ""
  for at, release in run.ledger.releases {
    if release.is_skip { lines += skip_line(release, run.ledger.releases.get(at - 1)) }
  }

  if lines.is_empty() { "" } else { "Skipped teeth\n{lines}" }
}

fn skip_line(skip: Release, previous: Release?) -> Text {
  how = if skip.was_held { "within the same swing" } else { "untouched" }
  after = if previous is some(other) {
    ", after tooth {other.tooth} left the {other.side} face"
  } else {
    ""
  }

  row(time(skip.time), "tooth {skip.tooth} passed the {skip.side} face {how}{after}")
}

pub fn inspection_words(run: Run, found: Inspection) -> Text {
  var text = if found.measures is some(measures) {
    measure_rows(measures)
  } else {
    "There are too few landings to inspect.\n"
  }

  text += if found.passes() { "It passes.\n" } else { "It fails.\n" }
  for fault in found.faults { text += "  {fault_words(run, fault)}\n" }
  text
}

fn measure_rows(measures: Measures) -> Text {
  var text = "Inspection of the last {measures.landings} landings\n"
    + row("least lock", both_faces(measures.least_lock, "°"))
    + row("least drop", both_faces(measures.least_drop, " mm"))
  if measures.spare_swing is some(spare) { text += row("spare swing", both_faces(spare, "°")) }
  text
}

fn both_faces(amounts: BothFaces, unit: Str) -> Text {
  "entry {rounded_down(amounts.entry)}{unit}, exit {rounded_down(amounts.exit)}{unit}"
}

fn fault_words(run: Run, fault: Fault) -> Text {
  match fault {
    :stops => "The clock stops."
    :skips => "The clock skips."
    :little_lock(side, teeth) => "The {side} face has too little lock on {tooth_list(run, teeth)}."
    :little_swing(side) => "The {side} face has too little spare swing."
    :touches_rim => "The catch touches the wheel's rim."
  }
}

fn tooth_list(run: Run, teeth: [Int]) -> Text {
  if teeth.size == run.design.wheel.teeth { return "every tooth" }
  if teeth is [only] { return "tooth {only}" }
  "teeth {teeth.map(tooth => "{tooth}").join(", ")}"
}

pub fn repair_words(repair: Repair?) -> Text {
  found = repair else return "No repair was found within 1.0° of depth.\n"
  tilt = if found.tilt is some(degrees) { " --tilt {degrees.to_fixed(2)}" } else { "" }
  "Repair: it passes with --deepen {found.deepen.to_fixed(1)}{tilt}.\n"
}

fn row(label: Str, value: Str) -> Text { "  {label.pad_end(18)} {value}\n" }
