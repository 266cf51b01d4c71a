import cli
import io
import system
import ./dial { Dial }
import ./hall { Choices, Surveyed }
import ./log
import ./periods { Periods }
import ./predict { Percent }
import ./racks { Rack }
import ./refusal { Refusal }
import ./report
import ./rules
import ./sweep
import ./temperature { Degrees }

type MarginDegrees = Degrees where 0 <= it <= 150
type Window = Duration where it > 0s, "has to be more than 0"

// Totals overheating at rack inlets, finds its cause, and ranks the racks for sealing work.
data Options {
  racks: cli.File,  // a CSV file with the columns rack and limit
  log: cli.FileOrDash,  // a CSV file with time, supply, and each RACK.inlet and RACK.exhaust
  margin: MarginDegrees = 0.5,  // keep predicted inlets this far under their limits
  sealing: Percent = 80,  // how much of a leak sealing stops
  stuck_after: Window = 1h,  // a sensor that doesn't change for this long is stuck
  skip: cli.File?,  // a CSV file with the columns from and to, of periods to set aside
  dial: Dial?,  // give the plan in the settings that the cooling unit has, as in 12:22:0.5
}

Options is cli.Cli {
  racks as "RACKS",
  log as "LOG",
  margin as "--margin DEGREES",
  sealing as "--sealing PERCENT",
  stuck_after as "--stuck-after TIME",
  skip as "--skip FILE",
  dial as "--dial LOWEST:HIGHEST:STEP"
}

fn Options.choices(self) -> Choices {
  Choices { stuck_after: @stuck_after, margin: @margin.units, sealed: @sealing, dial: @dial }
}

// `cli.read` keeps only the last of a repeated option. It can refuse repeats only of all options,
// and if this one were a list, --help would say that it can be repeated.
fn is_skip_repeated() -> Bool {
  words = Env.args()
  options_end = words.find_where(word => word == "--") else words.size
  words[..options_end].count(word => word == "--skip" or word.starts_with("--skip=")) > 1
}

const exit_stuck_or_no_setting: u8 = 1
const exit_bad_input: u8 = 2
const exit_output_lost: u8 = 3

// A refusal, and the name of the file that it's about.
data RefusedFile { name: Text, refusal: Refusal }

// Adds the file's name to any refusal from `read`.
fn from_file<T: Owned>(name: Str, read: fn() -> T fails Refusal | io.Error) -> T {
  read() catch Refusal(refusal) { fail RefusedFile { name, refusal } }
}

fn RefusedFile.message(self) -> Text {
  place = if @refusal.line is some(line) { "{@name}:{line}" } else { "{@name}" }
  "{place}: {@refusal.message}"
}

fn read_racks(file: cli.File) -> List<Rack> {
  from_file("{file.path()}", () => racks.parse(io.read_text(file.path())))
}

fn read_periods(option: cli.File?) -> Periods {
  file = option else return periods.no_list
  from_file("{file.path()}", () => periods.parse(io.read_text(file.path())))
}

// A smaller file is quickly read into memory.
const min_sweep_bytes = 1 << 21

// Reads standard input if there's no path.
fn survey_log(path: Path?, listed: [Rack], skip: Periods, choices: Choices) -> Surveyed {
  claim if succeeds { result.keeps_the_rules(listed, choices) }

  file = (if path is some(named) { io.open(named) } else { io.open_stdin() })
    else return survey_in_memory(io.stdin(), listed, skip, choices)

  input = file.reader()
  is_large_file = input.size() is some(size) and size >= min_sweep_bytes
  if is_large_file and sweep.survey(file, listed, skip, choices) is some(found) { return found }

  survey_in_memory(input, listed, skip, choices)
}

fn survey_in_memory(
  take input: io.Reader,
  listed: [Rack],
  skip: Periods,
  choices: Choices,
) -> Surveyed {
  source = log.read(input, listed, skip)
  Surveyed { survey: hall.survey(source, listed, choices), log: proof_only(source.table()) }
}

// Whatever is reported keeps the rules, for the racks that were listed and the options given.
claim before report.write(survey) {
  any cli.read<Options>(_, _, _, _, _) returned options {
    any racks.parse(_) returned listed {
      any survey_log(_, _, _, _) returned found {
        rules.is_survey(survey, found.log, listed, options.choices())
      }
    }
  }
}

fn main() -> u8 {
  // Once the options are read, the exit code and the output are those of `run`.
  claim cli.read<Options>(_, _, _, _, _) never returned _ or run(_) returned result
  claim never uses Stdout except [run, cli.read, cli.report]

  options = cli.read<Options>("hotrack") catch e { return cli.report(e) }
  run(options)
}

fn run(options: Options) -> u8 {
  // Codes 0 and 1 come with a whole report, and 0 means just that no sensor was in doubt, and that
  // the dial goes low enough.
  claim if result == 0 or result == exit_stuck_or_no_setting {
    any survey_log(_, listed, _, _) returned found {
      io.printed() == report.write(found.survey)
        and (result == 0)
          == (rules.has_working_sensors(found.log, listed, found.survey.policy.stuck_run)
            and rules.is_within_reach(found.survey.ranked, options.dial))
    }
  }

  // Code 2 comes with no report.
  claim if result == exit_bad_input { report.write never called }

  if is_skip_repeated() {
    return io.report(exit_bad_input, "hotrack: --skip can be given only once")
  }

  choices = options.choices()
  log_name = if options.log.path() is some(path) { "{path}" } else { "standard input" }
  (listed, found) = {
    listed = read_racks(options.racks)
    skip = read_periods(options.skip)
    (listed, from_file(log_name, () => survey_log(options.log.path(), listed, skip, choices)))
  } catch e {
    return match e {
      RefusedFile(file) =>
        io.report(exit_bad_input, "hotrack: {system.unquoted_line(file.message())}")
      io.Error(error) => io.report(exit_bad_input, "hotrack: {error}")
    }
  }

  survey = found.survey
  proof rules.all_clear_means_working_sensors(survey, found.log, listed, choices)
  io.with_stdout(add => add(report.write(survey))) catch e {
    return io.report(exit_output_lost, "hotrack: the report is incomplete: {e}")
  }

  if survey.is_sound() { 0 } else { exit_stuck_or_no_setting }
}
