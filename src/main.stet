// The `rerun` command: reads a model, and prints what would have happened.
import cli
import io
import ./question { Question }
import ./report
import ./source { Source }
import ./statements { Option }
import ./study { Sampling }

const exit_no_estimate: u8 = 1
const exit_mistake: u8 = 2
const exit_output_lost: u8 = 3

type SampleCount = Int where 1 <= it <= 1 << 56  // This is the largest Size.

// Samples possible days from a causal model, keeps those that fit the observations, and reruns
// each with a variable forced to a new value, or once for each scenario.
data Options {
  model: cli.FileOrDash,
  observe: List<Text>,             // keep only days that also meet this condition
  force: Text?,                    // force this, in place of what the model forces
  scenario: List<Text>,            // run 'NAME: a = 0, b = b', in place of what the model forces
  report: Text?,                   // the outcomes, separated by commas, in place of the model's
  samples: SampleCount = 100_000,  // how many days to sample
  seed: u64 = 1,                   // another seed gives other days
  pairs: Size = 5,                 // how many pairs of runs to show one by one
  paths: Size = 20,                // the most paths to list for each outcome
  percent: Bool,                   // also show each effect as a percentage, with its standard error
}

Options is cli.Cli {
  model as "MODEL",
  observe as "--observe CONDITION",
  force as "--force EQUATION",
  scenario as "--scenario SCENARIO",
  report as "--report NAMES",
  samples as "-n --samples"
}

fn Options.statement_options(self) -> List<(Option, Text)> {
  var given = @observe.map(text => (Option.observe, text))
  if @force is some(text) { given.push((:force, text)) }
  for text in @scenario { given.push((:scenario, text)) }
  if @report is some(text) { given.push((:report, text)) }
  given
}

fn read_model(model: cli.FileOrDash) -> Source {
  contents = io.reader_or_stdin(model.path()).read_all()
  Source(model.text(), contents.utf8_lossy().trim_prefix("\u{feff}"))
}

data Answer { text: Text, has_estimate: Bool }

// The model is source 0, and the options follow it in order.
fn sources_of(options: Options, model: Source) -> List<Source> {
  var sources: List<Source> = [model]
  for (option, text) in options.statement_options() {
    sources.push(Source("--{option.name}", text))
  }

  sources
}

// It can't read the clock or any other port, so the same question always gets the same answer.
fn answer(options: Options, sources: [Source]) -> Answer uses nothing {
  var parsed = statements.parse(sources[0].text, 0)
  if options.force is not none or not options.scenario.is_empty() { parsed.clear_scenarios() }
  for index, (option, _) in options.statement_options() {
    parsed.apply_option(option, sources[index + 1].text, index + 1)
  }

  question = Question(parsed)
  sampling = Sampling {
    seed: options.seed,
    day_count: options.samples,
    example_count: options.pairs,
    has_percent: options.percent,
  }

  findings = study.run(question, sampling)
  text = report.write(question, findings, options.paths)
  Answer { text, has_estimate: not findings.estimates.is_empty() }
}

fn main() -> u8 {
  options = cli.read<Options>("rerun", reject_repeats: true) catch e { return cli.report(e) }
  model = read_model(options.model) catch e { return io.report(exit_mistake, "rerun: {e}") }
  sources = sources_of(options, model)
  found = answer(options, sources) catch mistake {
    io.print_error("rerun: {mistake.describe(sources)}")
    return exit_mistake
  }

  io.with_stdout(add => add(found.text)) catch e {
    return io.report(exit_output_lost, "rerun: the output is incomplete: {e}")
  }

  if found.has_estimate { 0 } else { exit_no_estimate }
}
