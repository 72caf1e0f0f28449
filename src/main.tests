// These tests run the real main on a simulated machine.
import server/scenarios { CommandResult, run_command, write_file }

const stocked = "gauge,diameter\n26,0.063\n30,0.080\n"

const everyday = [
  ("--rate", "20"),
  ("--tolerance", "5"),
  ("--free-length", "2"),
  ("--max-solid-height", "0.9"),
  ("--deflection", "0.75"),
  ("--shear-modulus", "11.5e6"),
  ("--allowable-stress", "100000"),
  ("--top", "3"),
]

// Returns the options of an everyday request, with one of them changed.
fn options_with(option: Str = "", value: Str = "") -> Text {
  everyday.map(((name, usual)) => "{name} {if name == option { value } else { usual }}").join(" ")
}

fn with_tool(scene: fn()) {
  scenarios.run(main, autostart: false, files: [("wires.csv", stocked)], scene)
}

fn refusal(message: Str) -> CommandResult {
  CommandResult { exit_code: 2, stderr: "spring: {message}\n" }
}

const best_three = """
  49 designs pass for 20 lbf/in +/- 5%. Showing the best 3.

  rank   wire    mean  outside  index  active  total  solid    rate  stress  at solid  margin      per thou  notes
           in      in       in          coils  coils     in  lbf/in     psi       psi                lbf/in
     1  0.080  0.6828   0.7628   8.54    9.25  11.25  0.900   20.00   59668     87514   40.3%  1.000 (5.0%)      F
     2  0.080  0.6890   0.7690   8.61    9.00  11.00  0.880   20.00   60142     89812   39.9%  1.000 (5.0%)      F
     3  0.080  0.6955   0.7755   8.69    8.75  10.75  0.860   20.00   60620     92143   39.4%  1.000 (5.0%)      F

  margin: what's left of the allowable stress or the rate tolerance, whichever is less
  per thou: how far the rate moves for each 0.001 in of wire diameter
  F: fragile: wire that's 0.001 in off size can put the rate out of tolerance

  """

test "lists the best designs, from a file or from standard input" with scenarios {
  with_tool(() => {
    expect run_command("wires.csv {options_with()}") == CommandResult { stdout: best_three }
    expect run_command("- {options_with()}", input: stocked) == CommandResult { stdout: best_three }
  })
}

test "a column that isn't UTF-8 is ignored like any other" with scenarios {
  with_tool(() => {
    write_file("old.csv", concat(["part,diameter\n", [u8(0xd8)], "63,0.063\nb,0.080\n"]))
    expect run_command("old.csv {options_with()}") == CommandResult { stdout: best_three }
  })
}

test "says why, and exits with 1, if no design passes" with scenarios {
  with_tool(() => {
    expect run_command("wires.csv {options_with("--allowable-stress", "1000")}") == CommandResult {
      exit_code: 1,
      stderr: "spring: no design passes. Of the wires and coil counts that fit:\n"
        + "  21 are too stiff at the nearest allowed diameter\n"
        + "  65 are on rate, but overstressed\n",
    }

    expect run_command("wires.csv {options_with("--max-solid-height", "0.14")}") == CommandResult {
      exit_code: 1,
      stderr: "spring: no design passes: every wire is too thick for the solid height limit, "
        + "or for the free length less the deflection\n",
    }
  })
}

test "a bad table is refused" with scenarios {
  with_tool(() => {
    expect run_command("lost.csv {options_with()}") == refusal(`"lost.csv": no such file or folder`)
    expect run_command("- {options_with()}", input: "diameter\n")
      == refusal("the table has no wire sizes")
    expect run_command("- {options_with()}", input: "diameter\n0.08\nthick\n")
      == refusal("diameter: must be a number with at most 6 decimal places, on line 3")
  })
}

table BadOption      | option: Str     | value: Str | message: Str {
  zero_rate          | "--rate"        | "0"        | "--rate: has to be from 1e-15 to 1e15"
  nan_rate           | "--rate"        | "nan"      | "--rate has to be a number, such as 0.5 or 1e-8"
  negative_tolerance | "--tolerance"   | "-5"       | "--tolerance: has to be from 1e-15 to 1e15"
  zero_length        | "--free-length" | "0"        | "--free-length: has to be above 0 and at most 1000000"
  no_room            | "--deflection"  | "2"        | "--deflection has to be less than --free-length"
  nothing_listed     | "--top"         | "0"        | "--top must be at least 1"
}

test "a bad option is refused" with scenarios {
  bad = each(BadOption.all)
  with_tool(() => {
    expect run_command("wires.csv {options_with(bad.option, bad.value)}")
      == refusal("{bad.message} (see --help)")
  })
}
