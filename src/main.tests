// These tests run the real main on a simulated machine. The ones here are of its input and options.
// Those in command/ use the same helpers, with a file for each subject.
import server/scenarios { CommandResult, run_command }

const tour: [u8] = embed "../examples/tour.txt"
const tour_output: [u8] = embed "../examples/tour.out"
const first_script: [u8] = embed "../examples/first.txt"
const readme: [u8] = embed "../README.md"

pub fn with_tool(scene: fn()) {
  scenarios.run(main, autostart: false, files: [("tour", tour.utf8_lossy())], scene)
}

// The command succeeds, and prints just this.
pub fn check_output(options: Str, script: Str, output: Str) {
  with_tool(() => {
    expect run_command(options, input: script) == CommandResult { stdout: output }
  })
}

// The command refuses the script with just this message, and runs none of it.
pub fn check_refused(script: Str, message: Str) {
  with_tool(() => {
    expect run_command("", input: script)
      == CommandResult { exit_code: 1, stderr: "parts: {message}\n" }
  })
}

test "the tour prints lookups, a collision and a cleanup" with scenarios {
  with_tool(() => {
    expected = CommandResult { stdout: tour_output.utf8_lossy() }
    expect run_command("tour") == expected
    expect run_command("", input: tour.utf8_lossy()) == expected
  })
}

// The text as README.md would show it, in an indented block of its own.
fn as_block(text: Str) -> Text {
  lines = text.lines().map(line => if line.is_empty() { "\n" } else { "    {line}\n" })
  "\n\n{lines.join("")}\n"
}

test "README.md shows its first script, and all that it prints" with scenarios {
  script = first_script.utf8_lossy()
  expect readme.contains(as_block(script))
  with_tool(() => {
    expect readme.contains(as_block(run_command("", input: script).stdout))
  })
}

test "an empty script leaves an empty catalog" with scenarios {
  with_tool(() => {
    expect run_command("-q", input: "").stdout.ends_with("markers left: 0\nlive parts: 0\n")
  })
}

test "a file may have byte-order marks, CR LF, tabs and no last line end" with scenarios {
  saved = "\u{feff}# Two files, joined.\r\ncrash ann 40\r\n\r\n"
    + " \tann:\tadd B-1 acme  hex   bolt # M8 \r\n\u{feff}ann: lookup B-1"
  output = """
    ann: add B-1: done, B-1 (acme, shard-3)
    ann: lookup B-1: found B-1 (acme, shard-3), "hex bolt # M8"

    NUMBER  SUPPLIER  SHARD    DESCRIPTION
    B-1     acme      shard-3  hex bolt # M8

    """
  with_tool(() => {
    scenarios.write_file("saved.txt", saved)
    expect run_command("saved.txt --answers") == CommandResult { stdout: output }
  })
}

test "a missing file or a bad option is refused before anything runs" with scenarios {
  with_tool(() => {
    expect run_command("x")
      == CommandResult { exit_code: 2, stderr: "parts: \"x\": no such file or folder\n" }
    expect run_command(each("tour --loss 91", "tour --shards 0", "tour --delay 0")).exit_code == 2
  })
}

test "--quiet prints only the totals" with scenarios {
  with_tool(() => {
    totals = run_command("tour -q").stdout
    expect totals.lines() == tour_output.utf8_lossy().lines().last_items(5)
  })
}

test "--answers prints the answers in the script's order, whatever the faults" with scenarios {
  script = """
    ann: add B-1 acme bolt
    wait
    crash ann 200
    ann: lookup B-2
    merge acme bolton
    bob: add B-1 crane
    ann: lookup B-3
    """
  output = """
    ann: add B-1: done, B-1 (acme, shard-3)
    ann: lookup B-2: missing
    mergers: merge acme into bolton: done, 1 part moved
    bob: add B-1: refused, B-1 is taken
    ann: lookup B-3: missing

    NUMBER  SUPPLIER  SHARD    DESCRIPTION
    B-1     bolton    shard-2  bolt

    """
  faults = each("", "--loss 40 --repeats 40 --delay 5 --crashes 30")
  check_output("--answers {faults}", script, output)
}

test "--answers can't be used with --quiet" with scenarios {
  with_tool(() => {
    refusal = run_command(each("--answers -q", "--quiet --answers"), input: "ann: add B-1 acme\n")
    expect refusal.exit_code == 2 and refusal.stdout.is_empty()
  })
}

// The last lines that the command should print for the tour, worked out with none of main's code.
fn tour_totals(layout: Layout, faults: Faults, seed: Int) -> Text {
  script = scripts.parse(tour, layout)
  var simulation = Simulation(layout, script.desk_names, faults, seed), tally = Tally()
  for step in script.steps { step.run(edit simulation) }
  simulation.finish()
  for record in simulation.take_log() { tally.count(record.event) }
  "{tally.summary(simulation)}\n"
}

test "each option sets its own part of the simulation" with scenarios {
  layout = Layout { shards: 5, indexes: 4 }
  faults = Faults { loss: 10, repeats: 30, max_delay: 6, crashes: 3 }
  options = "--shards 5 --indexes 4 --loss 10 --repeats 30 --delay 6 --crashes 3 --seed 7"
  with_tool(() => {
    expect run_command("tour -q {options}").stdout == tour_totals(layout, faults, 7)
  })
}

test "each option changes the run by itself" with scenarios {
  option =
    each("--shards 5", "--indexes 4", "--loss 10", "--repeats 30", "--delay 6", "--crashes 3")
  with_tool(() => {
    changed = run_command("tour {option}")
    expect changed.exit_code == 0 and changed.stdout != tour_output.utf8_lossy()
  })
}

test "the seed decides a faulty run, and is 1 by default" with scenarios {
  with_tool(() => {
    first = run_command("tour --loss 20 --seed 1")
    expect run_command("tour --loss 20") == first
    expect run_command("tour --loss 20 --seed 2").stdout != first.stdout
  })
}
