// These tests run the real main on a simulated machine.
import server/scenarios { CommandResult, run_command, write_file }

const two_wires = "gauge,diameter\n26,0.063\n30,0.080\n"
const three_wires = "diameter\n0.080\n0.085\n0.090\n"
const six_wires = "diameter\n0.063\n0.071\n0.080\n0.090\n0.100\n0.124\n"

const everyday = "--rate 20 --tolerance 5 --free-length 2 --max-solid-height 0.9 --deflection 0.75 "
  + "--shear-modulus 11.5e6 --allowable-stress 100000"

// Returns the everyday options, with each of `changes` added, or put in place of the usual one.
fn everyday_with(changes: Str) -> Text {
  words = "{everyday} {changes}"
  var options = Map<Text, Text>()
  for pair in words.words().list().chunks(2) { options[pair[0]] = pair[1] }
  options.map((name, value) => "{name} {value}").join(" ")
}

// Runs the everyday job with these changes, and with its wires on standard input.
fn run_job(changes: Str = "", wires: Str = six_wires) -> CommandResult {
  run_command("- {everyday_with(changes)}", input: wires)
}

fn with_tool(scene: fn()) {
  scenarios.run(main, autostart: false, files: [("wires.csv", two_wires)], scene)
}

fn refusal(message: Str) -> CommandResult {
  CommandResult { exit_code: 2, stderr: "spring: {message}\n" }
}

table meaning(mark: Char) -> Str {
  'F'  => "fragile: wire that's 0.001 in off size can put the rate out of tolerance"
  'S'  => "reaches the allowable stress if it's pressed solid"
  else => "has fewer than 3 active coils, so its real rate may differ from the formula's"
}

// Returns what follows the last row of a table that has these marks.
fn legend(marks: Str = "", has_swelled: Bool = false) -> Text {
  "\n\nmargin: what's left of the allowable stress or the rate tolerance, whichever is less\n"
    + "per thou: how far the rate moves for each 0.001 in of wire diameter\n"
    + (if has_swelled { "swelled: the outside diameter when it's pressed solid\n" } else { "" })
    + marks.char_list().map(mark => "{mark}: {meaning(mark)}\n").join("")
}

// Returns what an order says of these marks.
fn warnings(marks: Str) -> Text {
  marks.char_list().map(mark => "spring: {mark}: {meaning(mark)}\n").join("")
}

// The defaults are those of the everyday job.
fn order_text(
  wire: Str,
  outside: Str,
  coils: Str,
  free_length: Str = "2.000",
  rate: Str = "20 lbf/in +/- 5%",
) -> Text {
  """
    Compression spring, closed and ground ends
    wire diameter: {wire} in
    outside diameter: {outside} in
    free length: {free_length} in
    total coils: {coils}
    rate: {rate}

    """
}

const best_three = """
  49 designs pass for 20 lbf/in +/- 5%. Showing the best 3.

  rank   wire    mean  outside  index  active  total  solid    rate  stress  at solid  margin      per thou  notes
           in      in       in          coils  coils     in  lbf/in     psi       psi                lbf/in
     1  0.080  0.6828   0.7628   8.54    9.25  11.25  0.900   20.00   59668     87514   40.3%  1.088 (5.4%)      F
     2  0.080  0.6890   0.7690   8.61    9.00  11.00  0.880   20.00   60142     89812   39.9%  1.087 (5.4%)      F
     3  0.080  0.6955   0.7755   8.69    8.75  10.75  0.860   20.00   60620     92143   39.4%  1.086 (5.4%)      F
  """
  + legend("F")

test "lists the best designs, from a file or from standard input" with scenarios {
  with_tool(() => {
    expect run_command("wires.csv {everyday} --top 3") == CommandResult { stdout: best_three }
    expect run_job("--top 3", two_wires) == CommandResult { stdout: best_three }
  })
}

test "a column that isn't UTF-8 is ignored like any other" with scenarios {
  with_tool(() => {
    write_file("old.csv", concat(["part,diameter\n", [u8(0xd8)], "63,0.063\nb,0.080\n"]))
    expect run_command("old.csv {everyday} --top 3") == CommandResult { stdout: best_three }
  })
}

test "a spreadsheet's table is read from standard input as it is" with scenarios {
  wires = "Part, Diameter \r\n\"MW, 100\",0.1\r\n,\r\nb, .080 \r\nc,0.100\r\n"
  stdout = """
    38 designs pass for 20 lbf/in +/- 5%. Showing the best 2.

    rank   wire    mean  outside  index  active  total  solid    rate  stress  at solid  margin      per thou  notes
             in      in       in          coils  coils     in  lbf/in     psi       psi                lbf/in
       1  0.100  1.0089   1.1089  10.09    7.00   9.00  0.900   20.00   44059     64620   55.9%  0.859 (4.3%)
       2  0.100  1.0212   1.1212  10.21    6.75   8.75  0.875   20.00   44525     66788   55.5%  0.859 (4.3%)
    """
    + legend()

  with_tool(() => { expect run_job("--top 2", wires) == CommandResult { stdout } })
}

test "says why, and exits with 1, if no design passes" with scenarios {
  with_tool(() => {
    expect run_job("--allowable-stress 1000", two_wires) == CommandResult {
      exit_code: 1,
      stderr: "spring: no design passes. Of the wires and coil counts that fit:\n"
        + "  21 are too stiff at the nearest allowed diameter\n"
        + "  65 are on rate, but overstressed\n",
    }

    expect run_job("--allowable-stress 33000") == CommandResult {
      exit_code: 1,
      stderr: "spring: no design passes. Of the wires and coil counts that fit:\n"
        + "  80 are too stiff at the nearest allowed diameter\n"
        + "  129 are on rate, but overstressed\n",
    }

    expect run_job("--max-solid-height 0.14", each(two_wires, six_wires)) == CommandResult {
      exit_code: 1,
      stderr: "spring: no design passes: every wire is too thick for the solid height limit, "
        + "or for the free length less the deflection\n",
    }
  })
}

test "a bad table is refused" with scenarios {
  with_tool(() => {
    expect run_command("lost.csv {everyday}") == refusal(`"lost.csv": no such file or folder`)
    expect run_job(wires: "diameter\n") == refusal("the table has no wire sizes")
    expect run_job(wires: "diameter\n0.08\nthick\n")
      == refusal("diameter: must be a number with at most 6 decimal places, on line 3")
  })
}

test "ditto marks are refused, with the line where their row starts" with scenarios {
  with_tool(() => {
    expect run_job("--order 1", wires: "diameter,finish\n0.063,zinc\n0.080,\"\n0.124,\"\n")
      == refusal("a quoted cell spans lines, on line 3")
    expect run_job(wires: "kind,diameter\nmusic,0.071\nmusic,0.080\n\",0.090\n\",0.100\n")
      == refusal("a quoted cell spans lines, on line 4")
  })
}

test "a cell in the header may span lines" with scenarios {
  wires = "diameter,\"price\nper lb\"\n0.063,\"1,20\"\n0.080,\n0.124,0.95\n"
  with_tool(() => {
    expect run_job("--order 1", wires)
      == CommandResult { stdout: order_text("0.124", "1.603", "7.25") }
  })
}

table BadOption      | option: Str     | value: Str | message: Str {
  zero_rate          | "--rate"        | "0"        | "--rate: has to be from 1e-15 to 1e15"
  nan_rate           | "--rate"        | "nan"      | "--rate has to be a number, such as 0.5 or 1e-8"
  negative_tolerance | "--tolerance"   | "-5"       | "--tolerance: has to be from 1e-15 to 1e15"
  zero_length        | "--free-length" | "0"        | "--free-length: has to be above 0 and at most 1000000"
  no_room            | "--deflection"  | "2"        | "--deflection has to be less than --free-length"
  nothing_listed     | "--top"         | "0"        | "--top must be at least 1"
}

test "a bad option is refused" with scenarios {
  bad = each(BadOption.all)
  with_tool(() => {
    expect run_job("{bad.option} {bad.value}") == refusal("{bad.message} (see --help)")
  })
}

table BadFit         | options: Str                  | message: Str {
  rod_as_wide        | "--bore 0.75 --rod 0.75"      | "--rod has to be less than --bore"
  rod_wider          | "--bore 0.75 --rod 0.750001"  | "--rod has to be less than --bore"
  lone_clearance     | "--clearance 0"               | "--clearance needs --bore or --rod"
  lone_room          | "--clearance 0.01"            | "--clearance needs --bore or --rod"
  zero_bore          | "--bore 0"                    | "--bore: has to be above 0 and at most 1000000"
  huge_rod           | "--rod 1000000.000001"        | "--rod: has to be above 0 and at most 1000000"
  negative_clearance | "--rod 0.5 --clearance -0.01" | "--clearance: has to be from 0 to 1000000"
}

test "a bad bore, rod or clearance is refused" with scenarios {
  bad = each(BadFit.all)
  with_tool(() => {
    expect run_job(bad.options) == refusal("{bad.message} (see --help)")
  })
}

test "a bore leaves out the springs that are too wide" with scenarios {
  stdout = """
    78 designs pass for 20 lbf/in +/- 5%. Showing the best 3.

    rank   wire    mean  outside  swelled  inside  index  active  total   solid    rate  stress  at solid  margin      per thou  notes
             in      in       in       in      in          coils  coils      in  lbf/in     psi       psi                lbf/in
       1  0.090  0.8385   0.9285   0.9312  0.7485   9.32    8.00  10.00  0.9000   20.00   50790     74493   49.2%  0.960 (4.8%)
       2  0.090  0.8474   0.9374   0.9403  0.7574   9.42    7.75   9.75  0.8775   20.00   51255     76712   48.7%  0.960 (4.8%)
       3  0.090  0.8567   0.9467   0.9497  0.7667   9.52    7.50   9.50  0.8550   20.00   51740     78990   48.3%  0.959 (4.8%)
    """
    + legend(has_swelled: true)

  with_tool(() => {
    expect run_job("--bore 1 --top 3") == CommandResult { stdout }
  })
}

test "springs are moved off the rate to fit between a bore and a rod" with scenarios {
  stdout = """
    8 designs pass for 20 lbf/in +/- 5%. Showing the best first.

    rank   wire    mean  outside  swelled  inside  index  active  total    solid    rate  stress  at solid  margin      per thou  notes
             in      in       in       in      in          coils  coils       in  lbf/in     psi       psi                lbf/in
       1  0.080  0.7363   0.8163   0.8200  0.6563   9.20    7.50   9.50  0.76000   19.67   62564    103439   37.4%  1.063 (5.4%)     FS
       2  0.080  0.7405   0.8205   0.8245  0.6605   9.26    7.25   9.25  0.74000   20.00   63936    107413   36.1%  1.081 (5.4%)     FS
       3  0.080  0.7469   0.8269   0.8312  0.6669   9.34    7.00   9.00  0.72000   20.19   65009    110948   35.0%  1.090 (5.4%)     FS
       4  0.071  0.7273   0.7983   0.8086  0.6563  10.24    4.75   6.75  0.47925   19.99   88531    179512   11.5%  1.209 (6.0%)     FS
       5  0.071  0.7404   0.8114   0.8227  0.6694  10.43    4.50   6.50  0.46150   20.00   89963    184544   10.0%  1.208 (6.0%)     FS
       6  0.071  0.7476   0.8186   0.8312  0.6766  10.53    4.25   6.25  0.44375   20.57   93313    193624    6.7%  1.241 (6.0%)     FS
       7  0.080  0.7466   0.8266   0.8312  0.6666   9.33    6.75   8.75  0.70000   20.96   67474    116956    4.0%  1.132 (5.4%)     FS
       8  0.080  0.7363   0.8163   0.8198  0.6563   9.20    7.75   9.75  0.78000   19.03   60546     98488    3.3%  1.029 (5.4%)      F
    """
    + legend("FS", has_swelled: true)

  with_tool(() => {
    expect run_job("--bore 0.875 --rod 0.625") == CommandResult { stdout }
  })
}

test "a clearance replaces the 5% at both" with scenarios {
  stdout = """
    8 designs pass for 20 lbf/in +/- 5%. Showing the best 5.

    rank   wire    mean  outside  swelled  inside  index  active  total  solid    rate  stress  at solid  margin      per thou  notes
             in      in       in       in      in          coils  coils     in  lbf/in     psi       psi                lbf/in
       1  0.080  0.6910   0.7710   0.7736  0.6110   8.64    9.00  11.00  0.880   19.83   59767     89252   40.2%  1.078 (5.4%)      F
       2  0.080  0.6955   0.7755   0.7783  0.6155   8.69    8.75  10.75  0.860   20.00   60620     92143   39.4%  1.086 (5.4%)      F
       3  0.080  0.6970   0.7770   0.7800  0.6170   8.71    8.50  10.50  0.840   20.46   62114     96070   37.9%  1.111 (5.4%)      F
       4  0.080  0.6910   0.7710   0.7735  0.6110   8.64    9.25  11.25  0.900   19.29   58152     85289   29.3%  1.048 (5.4%)      F
       5  0.071  0.6820   0.7530   0.7598  0.6110   9.61    6.00   8.00  0.568   19.19   80406    153522   19.3%  1.166 (6.1%)     FS
    """
    + legend("FS", has_swelled: true)

  with_tool(() => {
    expect run_job("--bore 0.8 --rod 0.591 --clearance 0.02 --top 5") == CommandResult { stdout }
  })
}

test "a rod may rescue an overstressed spring" with scenarios {
  stdout = """
    1 design passes for 20 lbf/in +/- 5%. Showing the best first.

    rank   wire   mean  outside  swelled  inside  index  active  total  solid    rate  stress  at solid  margin      per thou  notes
             in     in       in       in      in          coils  coils     in  lbf/in     psi       psi                lbf/in
       1  0.124  1.488    1.612   1.6153   1.364  12.00    5.25   7.25  0.899   19.65   32784     48127    0.7%  0.673 (3.4%)     FS
    """
    + legend("FS", has_swelled: true)

  with_tool(() => {
    expect run_job("--allowable-stress 33000 --rod 1.364 --clearance 0") == CommandResult { stdout }
  })
}

test "F and per thou allow for the maker holding the outside diameter" with scenarios {
  // Wound to 0.8464 in from 0.086 in wire, the first of these gives 21.04 lbf/in.
  stdout = """
    16 designs pass for 20 lbf/in +/- 5%. Showing the best 2.

    rank   wire    mean  outside  swelled  inside  index  active  total    solid    rate  stress  at solid  margin      per thou  notes
             in      in       in       in      in          coils  coils       in  lbf/in     psi       psi                lbf/in
       1  0.085  0.7614   0.8464    0.849  0.6764   8.96    8.50  10.50  0.89250   20.00   55071     81322   44.9%  1.020 (5.1%)      F
       2  0.085  0.7672   0.8522    0.855  0.6822   9.03    8.25  10.25  0.87125   20.14   55822     84012   44.2%  1.027 (5.1%)      F
    """
    + legend("F", has_swelled: true)

  with_tool(() => {
    expect run_job("--bore 0.9 --top 2", three_wires) == CommandResult { stdout }
  })
}

test "springs of thick wire have no F" with scenarios {
  stdout = """
    112 designs pass for 20 lbf/in +/- 5%. Showing the best 3.

    rank   wire    mean  outside  index  active  total  solid    rate  stress  at solid  margin      per thou  notes
             in      in       in          coils  coils     in  lbf/in     psi       psi                lbf/in
       1  0.124  1.4792   1.6032  11.93    5.25   7.25  0.899   20.00   33197     48733   66.8%  0.686 (3.4%)
       2  0.100  1.0089   1.1089  10.09    7.00   9.00  0.900   20.00   44059     64620   55.9%  0.859 (4.3%)
       3  0.100  1.0212   1.1212  10.21    6.75   8.75  0.875   20.00   44525     66788   55.5%  0.859 (4.3%)
    """
    + legend()

  with_tool(() => { expect run_job("--top 3") == CommandResult { stdout } })
}

test "a very stiff spring has few coils, and a rate with one decimal place" with scenarios {
  stdout = """
    21 designs pass for 2000 lbf/in +/- 5%. Showing the best 3.

    rank   wire    mean  outside  index  active  total  solid    rate  stress  at solid  margin      per thou  notes
             in      in       in          coils  coils     in  lbf/in     psi       psi                lbf/in
       1  0.124  0.5142   0.6382   4.15    1.25   3.25  0.403  1999.8   19044   3041350   81.0%  76.18 (3.8%)     SC
       2  0.124  0.5539   0.6779   4.47    1.00   3.00  0.372  1999.9   20032   3261237   80.0%  75.34 (3.8%)     SC
       3  0.124  0.6096   0.7336   4.92    0.75   2.75  0.341  2000.3   21442   3557323   78.6%  74.37 (3.7%)     SC
    """
    + legend("SC")

  with_tool(() => {
    expect run_job("--rate 2000 --deflection 0.01 --top 3") == CommandResult { stdout }
  })
}

const nothing_fits = "spring: no design passes. Of the wires and coil counts that fit:\n"
  + "  80 are too stiff at the nearest allowed diameter\n"
  + "  17 are on rate, but overstressed\n"
  + "  112 would pass but for the bore or rod\n"

test "the reasons are counted as if there were no bore or rod" with scenarios {
  with_tool(() => {
    expect run_job("--rod 1.5") == CommandResult { exit_code: 1, stderr: nothing_fits }
  })
}

test "no bore is suggested if none would help" with scenarios {
  with_tool(() => {
    expect run_job("--bore 1.6 --rod 1.5") == CommandResult { exit_code: 1, stderr: nothing_fits }
  })
}

test "the smallest bore that works gives a design, and a thousandth less doesn't" with scenarios {
  stdout = """
    1 design passes for 20 lbf/in +/- 5%. Showing the best first.

    rank   wire    mean  outside  swelled  inside  index  active  total    solid    rate  stress  at solid  margin      per thou  notes
             in      in       in       in      in          coils  coils       in  lbf/in     psi       psi                lbf/in
       1  0.063  0.4458   0.5088   0.5111  0.3828   7.08   12.25  14.25  0.89775   20.86   85988    126374   13.5%  1.465 (7.0%)     FS
    """
    + legend("FS", has_swelled: true)

  stderr = nothing_fits + "The smallest bore that works is 0.538 in.\n"
  with_tool(() => {
    expect run_job("--bore 0.537") == CommandResult { exit_code: 1, stderr }
    expect run_job("--bore 0.538") == CommandResult { stdout }
  })
}

table Order    | options: Str                         | wire: Str | outside: Str | coils: Str | marks: Str {
  best         | "--order 1"                          | "0.124"   | "1.603"      | "7.25"     | ""
  half_goes_up | "--bore 1 --order 1"                 | "0.090"   | "0.929"      | "10.00"    | ""
  fitted       | "--bore 0.875 --rod 0.625 --order 2" | "0.080"   | "0.821"      | "9.25"     | "FS"
  below_top    | "--top 3 --order 12"                 | "0.100"   | "1.269"      | "6.50"     | ""
  below_ten    | "--order 12"                         | "0.100"   | "1.269"      | "6.50"     | ""
}

test "an order is for the design of that rank, whatever --top is" with scenarios {
  wanted = each(Order.all)
  with_tool(() => {
    expect run_job(wanted.options) == CommandResult {
      stdout: order_text(wanted.wire, wanted.outside, wanted.coils),
      stderr: warnings(wanted.marks),
    }
  })
}

test "an order has the wire and the free length in full, and the rate as asked" with scenarios {
  job = "--rate 12.5 --tolerance 2.5 --free-length 1.4375 --max-solid-height 0.7 --deflection 0.5"
  stdout = order_text("0.0625", "0.654", "10.50", "1.4375", "12.5 lbf/in +/- 2.5%")
  with_tool(() => {
    expect run_job("{job} --order 3", wires: "diameter\n0.0475\n0.054\n0.0625\n")
      == CommandResult { stdout, stderr: warnings("F") }
  })
}

test "of two designs that tie, the first rank orders the thinner wire" with scenarios {
  job = "--rate 1.43 --max-solid-height 0.5 --deflection 0.493 --allowable-stress 130000"
  stdout = order_text("0.020", "0.260", "13.25", rate: "1.43 lbf/in +/- 5%")
  with_tool(() => {
    expect run_job("{job} --order 48", wires: "diameter\n0.028\n0.020\n")
      == CommandResult { stdout, stderr: warnings("FS") }
  })
}

// These are rows of the table for a 0.875 in bore and a 0.625 in rod.
table Spoiled | rank: Int | nearest: Str | outside: Str | coils: Str | marks: Str {
  at_the_rod  | 1         | "0.816"      | "0.817"      | "9.50"     | "FS"
  at_the_bore | 3         | "0.827"      | "0.826"      | "9.00"     | "FS"
  either_way  | 7         | "0.827"      | "0.8266"     | "8.75"     | "FS"
  last_listed | 8         | "0.816"      | "0.8163"     | "9.75"     | "F"
}

test "an order says so if the nearest thousandth would spoil the spring" with scenarios {
  row = each(Spoiled.all)
  with_tool(() => {
    expect run_job("--bore 0.875 --rod 0.625 --order {row.rank}") == CommandResult {
      stdout: order_text("0.080", row.outside, row.coils),
      stderr: "spring: the outside diameter is given as {row.outside} in, since the spring "
        + "wouldn't pass at {row.nearest} in\n"
        + warnings(row.marks),
    }
  })
}

test "an order gives its spring's marks, in the legend's order" with scenarios {
  with_tool(() => {
    expect run_job("--bore 0.9 --order 1", three_wires)
      == CommandResult { stdout: order_text("0.085", "0.846", "10.50"), stderr: warnings("F") }
    expect run_job("--allowable-stress 200000 --order 127")
      == CommandResult { stdout: order_text("0.063", "0.807", "4.75"), stderr: warnings("FSC") }
  })
}

test "an order has a mark that only its rounded spring earns" with scenarios {
  with_tool(() => {
    // The row reaches 48,733 psi at solid, and the order 48,747.
    expect run_job("--allowable-stress 48740 --order 1")
      == CommandResult { stdout: order_text("0.124", "1.603", "7.25"), stderr: warnings("S") }

    // The row is 0.9374 in outside, and has no F.
    expect run_job("--order 15")
      == CommandResult { stdout: order_text("0.090", "0.937", "9.75"), stderr: warnings("F") }
  })
}

test "an order leaves out a mark that only its row earns" with scenarios {
  with_tool(() => {
    // The row reaches 74,493 psi at solid, and the order 74,398.
    expect run_job("--allowable-stress 74480 --bore 1 --order 1")
      == CommandResult { stdout: order_text("0.090", "0.929", "10.00") }

    // The row is 0.9017 in outside, and has an F.
    expect run_job("--order 1", wires: "diameter\n0.088\n")
      == CommandResult { stdout: order_text("0.088", "0.902", "10.00") }
  })
}

// Orders a small spring, whose rate may move by 0.05 lbf/in without a note.
fn run_small_order(rank: Int) -> CommandResult {
  job = "--rate 10 --tolerance 2 --free-length 0.75 --max-solid-height 0.5 --deflection 0.1"
  run_job("{job} --bore 0.1 --order {rank}", wires: "diameter\n0.016\n0.018\n")
}

fn small_order(outside: Str, coils: Str, notes: Str) -> CommandResult {
  CommandResult {
    stdout: order_text("0.016", outside, coils, "0.750", "10 lbf/in +/- 2%"),
    stderr: notes + warnings("FS"),
  }
}

fn rate_note(rates: Str) -> Text {
  "spring: rounding the outside diameter moves the rate from {rates} lbf/in\n"
}

test "an order says so if rounding moves the rate by over a quarter of the tolerance"
    with scenarios {
  with_tool(() => {
    expect run_small_order(1) == small_order("0.085", "31.25", rate_note("10.02 to 9.80"))
    expect run_small_order(6) == small_order("0.085", "30.25", rate_note("10.02 to 10.15"))

    // These move by 0.044 lbf/in, down and up. The second ends 0.062 from the target.
    expect run_small_order(3) == small_order("0.085", "30.75", "")
    expect run_small_order(4) == small_order("0.085", "30.50", "")
  })
}

test "an order's notes are on its diameter, then its rate, then its marks" with scenarios {
  notes = "spring: the outside diameter is given as 0.088 in, since the spring wouldn't pass at "
    + "0.089 in\n"
    + rate_note("9.99 to 10.20")
  with_tool(() => {
    expect run_small_order(19) == small_order("0.088", "26.75", notes)
  })
}

test "a rank that isn't in the list is refused" with scenarios {
  with_tool(() => {
    expect run_job("--bore 0.538 --order 2")
      == refusal("--order 2 is past the end of the list: only 1 design passes")
    expect run_job("--order 113")
      == refusal("--order 113 is past the end of the list: only 112 designs pass")
    expect run_job("--order 0") == refusal("--order must be at least 1 (see --help)")
    expect run_job("--order 1.5") == refusal("--order has to be an integer (see --help)")
  })
}

test "if no design passes, asking for an order changes nothing" with scenarios {
  stderr = nothing_fits + "The smallest bore that works is 0.538 in.\n"
  with_tool(() => {
    expect run_job("--bore 0.537 --order 1") == CommandResult { exit_code: 1, stderr }
  })
}
