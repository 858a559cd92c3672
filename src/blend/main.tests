// These tests run the real main on a simulated machine.
import server/scenarios { CommandResult, run_command, start_command, write_file }
import ./model { Sample }

const lots_csv = """
  lot,liters,varietal,vintage,region
  A,2000,Syrah,2024,Napa
  B,300,Merlot,2023,Napa
  """

const jurisdictions_header = "jurisdiction,varietal,vintage,region"
const jurisdictions_csv = "{jurisdictions_header}\nHome,75,95,85\nExport,87.5,85,100"

const files = "--lots lots.csv --jurisdictions places.csv"

fn with_tool(scene: fn()) {
  scenarios.run(
    main,
    autostart: false,
    files: [("lots.csv", lots_csv), ("places.csv", jurisdictions_csv)],
    scene,
  )
}

fn make(liters: Int, trial: Str) -> CommandResult {
  run_command("{files} --liters {liters} --remainder A {trial}")
}

fn error(exit_code: u8, message: Str) -> CommandResult {
  CommandResult { exit_code, stderr: "blend: {message}\n" }
}

// The lines that were printed, with one space between columns.
fn unpadded_lines(outcome: CommandResult) -> List<Text> {
  outcome.stdout.lines().map(line => line.words().list().join(" "))
}

fn words_of_last_line(outcome: CommandResult) -> Text { unpadded_lines(outcome).last() else "" }

test "the draws are printed, and then each jurisdiction's claims" with scenarios {
  with_tool(() => {
    expect make(1001, "A=87.5 B=12.5%") == CommandResult {
      stdout: """
        Lot    Trial     Draw  Left in tank
        A      87.5%    876 L       1,124 L  includes the rounding remainder of 1 L
        B      12.5%    125 L         175 L
        Total   100%  1,001 L

        Label claims in Home
        Result  Claim             Share  Minimum  Matching  Needed  Margin
        pass    varietal Syrah   87.51%      75%     876 L   751 L  +125 L
        pass    region Napa        100%      85%   1,001 L   851 L  +150 L
        FAIL    varietal Merlot  12.48%      75%     125 L   751 L  -626 L
        FAIL    vintage 2024     87.51%      95%     876 L   951 L   -75 L
        FAIL    vintage 2023     12.48%      95%     125 L   951 L  -826 L

        Label claims in Export
        Result  Claim             Share  Minimum  Matching   Needed  Margin
        pass    varietal Syrah   87.51%    87.5%     876 L    876 L     0 L
        pass    vintage 2024     87.51%      85%     876 L    851 L   +25 L
        pass    region Napa        100%     100%   1,001 L  1,001 L     0 L
        FAIL    varietal Merlot  12.48%    87.5%     125 L    876 L  -751 L
        FAIL    vintage 2023     12.48%      85%     125 L    851 L  -726 L

        """,
    }
  })
}

test "a claim that misses by less than 0.01% doesn't seem to reach its minimum" with scenarios {
  with_tool(() => {
    write_file(
      "lots.csv",
      "{lots_csv.lines()[0]}\nA,{Int.max_value()},,,\nB,{Int.max_value()},Syrah,,",
    )
    write_file("places.csv", "{jurisdictions_header}\nHome,75,95,85")
    expect words_of_last_line(make(100_000, "A=25 B=75"))
      == "pass varietal Syrah 75% 75% 75,000 L 75,000 L 0 L"

    // The remainder goes to A, which leaves the Syrah at 74.99925%, and then closer still.
    expect words_of_last_line(make(100_001, "A=25 B=75"))
      == "FAIL varietal Syrah 74.99% 75% 75,000 L 75,001 L -1 L"
    expect words_of_last_line(make(Int.max_value(), "A=25 B=75"))
      .starts_with("FAIL varietal Syrah 74.99% 75% ")
  })
}

test "a no-break space or a second space doesn't split a wine in two" with scenarios {
  with_tool(() => {
    write_file(
      "lots.csv",
      "{lots_csv.lines()[0]}\nA,50,Pinot Noir,,Napa Valley\nB,50,Pinot  Noir,,Napa\u{a0}Valley",
    )
    expect unpadded_lines(make(100, "A=50 B=50")).last_items(2) == [
      "pass varietal Pinot Noir 100% 87.5% 100 L 88 L +12 L",
      "pass region Napa Valley 100% 100% 100 L 100 L 0 L",
    ]
  })
}

test "a blend that can't be made prints no draws, and exits with 1" with scenarios {
  with_tool(() => {
    expect make(10, "A=90 B=9.05") == error(1, "the percentages add up to 99.05, and not to 100")
    expect make(10, "A=90 C=10") == error(1, "there's no lot named C")
    expect make(10, "B=100") == error(
      1,
      "the remainder lot A isn't in the trial; to take just the remainder from it, add A=0",
    )
    expect make(5000, "A=50 B=50") == CommandResult {
      exit_code: 1,
      stderr: """
        blend: lot A has 2,000 L, but the blend needs 2,500 L
        blend: lot B has 300 L, but the blend needs 2,500 L

        """,
    }
  })
}

test "bad arguments exit with 2" with scenarios {
  with_tool(() => {
    expect make(10, "A") == error(2, "A isn't LOT=PERCENT")
    expect make(10, "A=50 A=50") == error(2, "lot A is in the trial twice")
    for share in ["A=", "A=-1", "A=100.01", "A=33.333", "A=half"] {
      expect make(10, share)
        == error(2, "{share}: a percentage is from 0 to 100, with at most 2 decimal places")
    }

    expect make(0, "A=100").exit_code == 2
    expect make(10, "").exit_code == 2
  })
}

test "a bad file of lots is named, and exits with 2" with scenarios {
  with_tool(() => {
    write_file("lots.csv", "{lots_csv}\nA,5,,,")
    expect make(10, "A=100") == error(2, "lots.csv: lot A is listed twice, on line 4")
    expect run_command("{files.replace("lots.csv", "gone")} --liters 1 --remainder A A=100")
      == error(2, "gone: no such file or folder")
  })
}

test "a file that isn't a list of lots is blamed, and the trial isn't" with scenarios {
  with_tool(() => {
    write_file("lots.csv", each("", "A,2000,Syrah,2024,Napa"))
    outcome = make(10, "A=100")
    expect outcome.exit_code == 2
    expect outcome.stderr.starts_with("blend: lots.csv: lot: there's no column with this name")
  })
}

test "a bad or empty file of jurisdictions is named, and exits with 2" with scenarios {
  with_tool(() => {
    write_file("places.csv", jurisdictions_header)
    expect make(10, "A=100") == error(2, "places.csv: no jurisdiction is listed")
    write_file("places.csv", "{jurisdictions_csv}\nHome,1,1,1")
    expect make(10, "A=100") == error(2, "places.csv: jurisdiction Home is listed twice, on line 4")
  })
}

test "a blend with nothing to claim says so" with scenarios {
  with_tool(() => {
    write_file("lots.csv", "{lots_csv.lines()[0]}\nA,10,,NV,")
    expect make(10, "A=100").stdout
      .ends_with("in Export\nNone: no lot has a varietal, a vintage or a region.\n")
  })
}

test "lost output exits with 3" with scenarios {
  with_tool(() => {
    process = start_command("{files} --liters 1 --remainder A A=100")
    process.close_output()
    expect process.wait_for_exit(1m) == 3
  })
}

fn run_sample(sample: Sample, tanks: [Int]) -> CommandResult {
  write_file("lots.csv", sample.lots_csv(tanks))
  write_file("places.csv", sample.jurisdictions_csv())
  run_command("{files} {sample.arguments()}")
}

test "all that's printed matches a slow model" (sample: Sample) with scenarios {
  with_tool(() => {
    outcome = run_sample(sample, sample.tanks())
    expect outcome.exit_code == 0 and outcome.stderr == ""
    expect unpadded_lines(outcome) == sample.answer()
  })
}

// The liters that a tank lacks, unless it would be less than empty.
type Shortfall = Int where it >= 1

test "a refusal names the tanks that a slow model finds short" (
  sample: Sample,
  shortfalls: [Shortfall?; 5],
) with scenarios {
  var tanks = sample.tanks()
  for at, draw in sample.draws() {
    if shortfalls[at] is some(shortfall) { tanks[at] = max(draw - shortfall, 0) }
  }

  complaints = sample.complaints(tanks)
  with_tool(() => {
    outcome = run_sample(sample, tanks)
    if complaints.is_empty() {
      expect outcome.exit_code == 0
    } else {
      expect outcome == CommandResult { exit_code: 1, stderr: complaints }
    }
  })
}

// Changes one byte of a file, or cuts the file there.
test "a damaged file gives a whole answer or only an error" (
  damages_lots: Bool,
  position: u16,
  new_byte: u8?,
) with scenarios {
  var contents = copy (if damages_lots { lots_csv } else { jurisdictions_csv }).bytes
  at = Int(position) % contents.size
  if new_byte is some(byte) { contents[at] = byte } else { contents.truncate(at) }

  with_tool(() => {
    write_file(if damages_lots { "lots.csv" } else { "places.csv" }, contents)
    outcome = make(1001, "A=87.5 B=12.5")
    if outcome.exit_code == 0 {
      expect outcome.stdout.contains("Label claims in") and outcome.stderr == ""
    } else {
      expect outcome.exit_code is 1 | 2
      expect outcome.stdout == "" and outcome.stderr.starts_with("blend: ")
    }
  })
}
