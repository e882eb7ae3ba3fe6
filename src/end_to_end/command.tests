// Helpers for the tests that run the real main on a simulated machine.
import server/scenarios { read_file, run_command }
import /src/main

// The machine starts with this text in clock.json.
pub fn with_design(text: Str, scene: fn()) {
  scenarios.run(main.main, autostart: false, files: [("clock.json", text)], scene)
}

// The report as far as the end of its advice.
pub fn opening(command: Str) -> Text {
  result = run_command(command)
  expect result.exit_code == 0
  result.stdout.cut_text("\n\nThe whole run\n").0
}

// The text from the first `before` to the next `after`.
pub fn between(text: Str, before: Str, after: Str) -> Text {
  rest = text.cut_text(before).1 else panic("the report doesn't say {before}")
  rest.cut_text(after).0
}

// What --inspect adds after a blank line. It has to leave the rest of the report and the picture
// alone.
pub fn inspected(command: Str) -> Text {
  plain = run_command("{command} -o plain.svg")
  result = run_command("{command} --inspect")
  expect plain.exit_code == 0 and result.exit_code == 0 and result.stderr == ""
  expect read_file("clock.svg") is some(svg) and read_file("plain.svg") == svg
  result.stdout.strip_prefix("{plain.stdout}\n") else panic("inspecting changed the report")
}
