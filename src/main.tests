// These tests run the real main on a simulated machine.
import server/scenarios { CommandResult, run_command }

fn with_design(text: Str, scene: fn()) {
  scenarios.run(main, autostart: false, files: [("clock.json", text)], scene)
}

fn refusal(message: Str) -> CommandResult {
  CommandResult { exit_code: 2, stderr: "escapement: {message}\n" }
}

test "a bad design is refused with its reason" with scenarios {
  with_design(`{"tooth": {"tip_mm": 2}}`, () => {
    expect run_command("clock.json") == refusal("a tooth's tip can't be wider than its root")
    expect run_command("lost.json") == refusal(`"lost.json": no such file or folder`)
  })
}

test "a number out of range is refused with its place" with scenarios {
  with_design(`{"pendulum": {"length_mm": 1}}`, () => {
    expect run_command("clock.json") == refusal(`"pendulum.length_mm": must be 50 to 20000`)
  })
}

test "a catch that doesn't fit is refused" with scenarios {
  with_design(`{"pendulum": {"start_degrees": 12}}`, () => {
    expect run_command("clock.json")
      == refusal("at the pendulum's starting swing, the catch doesn't fit between the teeth")
  })
}

test "a clock that stops is an answer, and not an error" with scenarios {
  with_design(`{"drive_newtons": 0}`, () => {
    result = run_command("clock.json")
    expect result.exit_code == 0 and result.stdout.starts_with("The clock stops.\n")
  })
}

fn between(text: Str, before: Str, after: Str) -> Text {
  rest = text.cut_text(before).1 else panic("the report doesn't say {before}")
  rest.cut_text(after).0
}

test "the suggested option gives just the limp that was promised" with scenarios {
  with_design(`{"catch": {"tilt_degrees": 0.25, "exit": {"depth_degrees": 1.7}}}`, () => {
    first = run_command("clock.json").stdout
    expect first.starts_with("The clock limps.") and first.contains("° counterclockwise")
    second = run_command("clock.json --tilt {between(first, "(--tilt ", ")")}").stdout
    expect second.starts_with("The clock ticks evenly.") and not second.contains("Suggestion")
    expect between(second, "  limp  ", " (").trim() == between(first, "the limp was ", ".\n")
  })
}
