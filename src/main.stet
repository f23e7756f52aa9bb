// The command. It's the only module that reads or prints anything.
import cli
import io
import ./advice { advise }
import ./orchard { Orchard }
import ./report
import ./search
import ./simulator { SeasonCount }
import ./warnings { warnings_of }

// Simulates many harvests to tell an orchard how many pickers to hire for each week.
data Options {
  file: cli.FileOrDash,         // the orchard, as JSON, or - for standard input
  seasons: SeasonCount = 1000,  // how many seasons to play
  seed: Int = 1,                // another seed draws other seasons
}

Options is cli.Cli { file as "ORCHARD" }

fn main() -> u8 {
  // Warnings come after the report, so a run that's refused has none.
  claim before io.print_error(_) { print_report returned _ }

  options = cli.read<Options>("crew") catch e { return cli.report(e) }
  orchard = Orchard.parse(io.reader_or_stdin(options.file.path()).read_all()) catch e {
    return io.report(2, "crew: {e}")
  }

  simulator = search.prepare(orchard, options.seed, options.seasons)
  proposal = search.propose(simulator)
  advice = advise(simulator, orchard.plans + proposal.plans, proposal.bills)
  exit_code = print_report(report.render(orchard, advice, options.seasons))
  for warning in warnings_of(orchard, options.seasons) {
    io.print_error("crew: warning: {warning.message(orchard)}")
  }

  exit_code
}

fn print_report(text: Str) -> u8 {
  io.write_stdout(text) catch e { return io.report(3, "crew: the output is incomplete: {e}") }
  0
}
