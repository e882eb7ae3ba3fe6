// The command's options, files and refusals. The tests of what it reports are in end_to_end/.
import server/scenarios { CommandResult, read_file, run_command, write_file }
import ./end_to_end/command { with_design }

fn refusal(message: Str) -> CommandResult {
  CommandResult { exit_code: 2, stderr: "escapement: {message}\n" }
}

test "a bad design is refused with its reason" with scenarios {
  with_design(`{"tooth": {"tip_mm": 2}}`, () => {
    expect run_command("clock.json") == refusal("a tooth's tip can't be wider than its root")
    expect run_command("lost.json") == refusal(`"lost.json": no such file or folder`)
  })
}

test "a number out of range is refused with its place" with scenarios {
  with_design(`{"pendulum": {"length_mm": 1}}`, () => {
    expect run_command("clock.json") == refusal(`"pendulum.length_mm": must be 50 to 20000`)
  })
}

test "a catch that doesn't fit is refused" with scenarios {
  with_design(`{"pendulum": {"start_degrees": 12}}`, () => {
    expect run_command("clock.json")
      == refusal("at the pendulum's starting swing, the catch doesn't fit between the teeth")
  })
}

// README.md gives this design among the limits.
test "a clock whose upright teeth sink in too far gets no answer, until the tolerance is wider"
    with scenarios {
  fields = `
    "tooth": {"lean_degrees": 2},
    "catch": {"tilt_degrees": 0.5},
    "pendulum": {"start_degrees": 2.2, "quality": 100},
    "drive_newtons": 0.25
    `
  with_design("\{{fields}}", () => {
    expect run_command("clock.json")
      == refusal("the simulation couldn't keep the teeth out of the catch, so it has no answer")
    expect read_file("clock.svg") is none
    write_file("clock.json", "\{{fields}, \"tolerance_mm\": 0.03}")
    expect run_command("clock.json").stdout.starts_with("The clock limps.\n")
  })
}

test "the SVG shows the stretch and the speed that were asked for" with scenarios {
  with_design(`{}`, () => {
    expect run_command("").exit_code == 0
    expect read_file("clock.svg")?.contains("5 times slower") == true
    expect run_command("--from 10 --length 0.5 --slow 40 -o tick.svg").exit_code == 0
    svg = read_file("tick.svg") else ""
    expect svg.contains("10.000 s to 10.500 s") and svg.contains(`dur="20s"`)
  })
}

test "a refused command saves nothing, and never replaces the design" with scenarios {
  with_design(`{"drive_newtons": 0}`, () => {
    write_file("clock.txt", `{}`)
    expect run_command("clock.txt -o ./clock.txt")
      == refusal("the SVG would replace the design, so choose another name with --out")
    expect run_command("clock.json -o ./clock.json")
      == refusal(".json is for designs, so choose another name with --out")
    expect read_file("clock.txt") == `{}`
    expect run_command("clock.json --from 7").stderr.contains("past the end of the run, at 6.02")
    expect run_command(each("--length 0", "--slow 0", "--from -1", "--tilt 16")).exit_code == 2
    expect read_file("clock.json") == `{"drive_newtons": 0}` and read_file("clock.svg") is none
  })
}

test "an output name that ends in .json is refused, whether or not the file exists" with scenarios {
  with_design(`{"drive_newtons": 0.1}`, () => {
    result = run_command(
      each("-o clock.json", "clock.json --out New.JSON", "--out=./.jSoN", "lost.json -o clock.json")
    )
    expect result.exit_code == 2 and result.stdout == "" and result.stderr.contains("--out")
    expect ["New.JSON", ".jSoN", "clock.svg"].all(name => read_file(name) is none)
    expect run_command("clock.json").stdout
      .contains("has settled at 3.45° each way after 300.064 s")
  })
}

test "a bad design is refused for its own fault, even if the SVG would replace it" with scenarios {
  with_design(`{}`, () => {
    write_file("clock.txt", `{"tooth": {"tip_mm": 2}}`)
    expect run_command("clock.txt -o clock.txt")
      == refusal("a tooth's tip can't be wider than its root")
  })
}

test "an output name that doesn't end in .json will do" with scenarios {
  with_design(`{"drive_newtons": 0}`, () => {
    name = each("json", "a.json.svg", "a.jsonl", "a.geojson", "notes.txt")
    expect run_command("clock.json -o {name}").exit_code == 0
    expect read_file(name)?.starts_with("<svg") == true
  })
}

test "an SVG that can't be saved is an error" with scenarios {
  with_design(`{}`, () => {
    result = run_command("-o nowhere/clock.svg")
    expect result.exit_code == 1 and result.stderr.contains("nowhere")
  })
}

// The second design has the depths that the first one ends up with.
test "--deepen changes the report, its reruns and the picture just as deeper faces do"
    with scenarios {
  files: List<(Str, [u8])> = [
    ("clock.json", `{"catch": {"entry": {"depth_degrees": 2}, "exit": {"depth_degrees": 1.5}}}`),
    ("shallow.json", `{"catch": {"entry": {"depth_degrees": 1.5}, "exit": {"depth_degrees": 1}}}`),
  ]

  scenarios.run(main, autostart: false, files: files, () => {
    result = run_command("clock.json --deepen -0.5")
    expect result.stdout.contains("Run again with that tilt")
    expect result == run_command("shallow.json -o shallow.svg")
    expect read_file("clock.svg") == read_file("shallow.svg")
  })
}

test "a depth that ends up out of range is refused" with scenarios {
  with_design(`{}`, () => {
    expect run_command("clock.json --deepen 14")
      == refusal("the entry face's depth would be 15.3, and must be -15 to 15")
    expect read_file("clock.svg") is none
  })
}
