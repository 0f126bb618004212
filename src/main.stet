// The `rerun` command: reads a model, and prints what would have happened.
import cli
import io
import ./question { Question }
import ./report
import ./source { Source }
import ./statements
import ./study { Sampling }

const exit_no_estimate: u8 = 1
const exit_mistake: u8 = 2
const exit_output_lost: u8 = 3

type SampleCount = Size where it >= 1, "has to be at least 1"

// Samples possible days from a causal model, keeps those that fit the observations, and reruns
// each with one variable forced to a new value.
data Options {
  model: cli.FileOrDash,
  samples: SampleCount = 100_000,  // how many days to sample
  seed: u64 = 1,                   // another seed gives other days
}

Options is cli.Cli { model as "MODEL", samples as "-n --samples" }

fn read_model(model: cli.FileOrDash) -> Source {
  contents = io.reader_or_stdin(model.path()).read_all()
  Source { name: model.text(), text: contents.utf8_lossy().trim_prefix("\u{feff}") }
}

data Answer { text: Text, has_estimate: Bool }

fn answer(options: Options, sources: [Source]) -> Answer {
  question = Question(statements.parse(sources[0].text, 0))
  findings = study.run(question, Sampling { seed: options.seed, day_count: options.samples })
  Answer { text: report.write(question, findings), has_estimate: findings.estimate is not none }
}

fn main() -> u8 {
  options = cli.read<Options>("rerun") catch e { return cli.report(e) }
  model = read_model(options.model) catch e { return io.report(exit_mistake, "rerun: {e}") }
  sources = [model]
  found = answer(options, sources) catch mistake {
    io.print_error("rerun: {mistake.describe(sources)}")
    return exit_mistake
  }

  io.with_stdout(add => add(found.text)) catch e {
    return io.report(exit_output_lost, "rerun: the output is incomplete: {e}")
  }

  if found.has_estimate { 0 } else { exit_no_estimate }
}
