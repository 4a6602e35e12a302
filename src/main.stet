// Plays a script on a simulated cluster, and prints what happens.
import cli
import io
import ./parts { Layout, NodeCount }
import ./reports { AnswerQueue, Tally }
import ./scripts { Script }
import ./simulations { Delay, Faults, Percent, Simulation }

// Plays a script of catalog requests on simulated nodes. With no SCRIPT, reads standard input.
data Options {
  script: cli.File?,
  shards: NodeCount = 3,   // how many nodes keep rows
  indexes: NodeCount = 2,  // how many nodes keep the index of numbers
  delay: Delay = 1,        // a message takes from 1 to this many ticks
  loss: Percent = 0,       // the percentage of messages that are lost
  repeats: Percent = 0,    // the percentage that arrive again later
  crashes: Size = 0,       // crash nodes at random, up to this many times
  seed: Int = 1,           // the same seed gives the same run
  quiet: Bool,             // print only the totals
  answers: Bool,           // print only the answers, in the script's order, and the catalog
}

Options is cli.Cli { script as "SCRIPT", quiet as "-q --quiet" }

fn Options.layout(self) -> Layout { Layout { shards: @shards, indexes: @indexes } }

fn Options.faults(self) -> Faults {
  Faults { loss: @loss, repeats: @repeats, max_delay: @delay, crashes: @crashes }
}

fn play(script: Script, options: Options) {
  // The count of live parts is only right once every request and marker is gone.
  claim before Tally.summary(_, ended) { ended.cluster.has_no_requests_or_markers() }

  // Time never passes with events unreported, so they can't pile up, however long a wait lasts.
  claim before Simulation.tick(running) { running.log.is_empty() }

  var simulation = Simulation(options.layout(), script.desk_names, options.faults(), options.seed)
  var printer = Printer { options }
  for step in script.steps {
    step.run(edit simulation, (edit running) => printer.print_log(edit running))
    printer.print_log(edit simulation)
  }

  simulation.finish((edit running) => printer.print_log(edit running))
  if options.answers {
    return Console.print("\n{reports.catalog(simulation).trim_suffix("\n")}")
  }

  if not options.quiet { Console.print("\n{reports.catalog(simulation)}") }
  Console.print(printer.tally.summary(simulation))
}

data Printer { options: Options, tally: Tally = Tally(), answers: AnswerQueue = AnswerQueue() }

fn Printer.print_log(edit self, edit simulation: Simulation) {
  for record in simulation.take_log() {
    @tally.count(record.event)
    if @options.answers {
      for line in @answers.add(record, simulation.cluster.layout) { Console.print(line) }
    } else if not @options.quiet {
      for line in reports.lines(record, simulation.cluster.layout) { Console.print(line) }
    }
  }
}

fn main() -> u8 {
  options = cli.read<Options>("parts") catch e { return cli.report(e) }
  if options.quiet and options.answers {
    return cli.report(cli.invalid("parts", "--answers can't be used with --quiet"))
  }

  input = io.reader_or_stdin(options.script?.path()).read_all() catch e {
    return io.report(2, "parts: {e}")
  }

  script = scripts.parse(input, options.layout()) catch bad {
    return io.report(1, "parts: {bad.message()}")
  }

  play(script, options)
  0
}
