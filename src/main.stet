// gapfinder SCRIPT FUNCTION... --range NAME=LOW..HIGH...
//
// Exits with 0 if there's no finding, with 1 if there is, and with 2 if the check couldn't be made.
import cli
import io
import printf
import system
import ./report { Report }
import ./scripts { Problem, Scripts }
import ./sensors { Sensor, add_step, parse_sensor }

type Names = List<Text> where it.size > 0

// Finds the readings that no branch of a Python function handles, and the branches that none reach.
data Options {
  script: cli.File,
  functions: Names,  // a function's name, or Class.method
  ranges: Names,  // a sensor and its range, as in flow=0..90, or flow=0<..<90 to exclude the limits
  steps: List<Text>,  // a sensor and the step that its samples should be in, as in flow=0.5
  overlaps: Bool,  // also list the readings that are stolen from branches that keep some
  ignore_else: Bool,  // count the readings that fall to an else as gaps
  follow: Bool,  // follow each reading to the function's answer, and list those that get none
} where not (follow and ignore_else), "--follow can't be used with --ignore-else"

Options is cli.Cli {
  script as "SCRIPT",
  functions as "FUNCTION",
  ranges as "-r --range NAME=LOW..HIGH",
  steps as "--step NAME=STEP"
}

type Failure { message: Text }

fn problem_text(file: Str, problem: Problem) -> Text {
  match problem {
    :not_python(reason) => "{file}: {reason}"
    :no_such_function(name) => "{file} has no function named {name}"
    :not_a_sensor(name) => "--range {name}: expected a name such as flow, well.flow or row['flow']"
    :repeated_sensor(name) => "--range {name}: that sensor already has a range"
  }
}

fn read_sensor(range: Str) -> Sensor {
  parse_sensor(range) catch e { fail Failure { message: "--range {range}: {e.message}" } }
}

fn check_script(options: Options) -> Report {
  file = options.script.text()
  var sensors = options.ranges.map(range => read_sensor(range))
  for step in options.steps {
    add_step(edit sensors, options.ranges, step) catch e {
      fail Failure { message: "--step {step}: {e.message}" }
    }
  }

  source = io.read(options.script.path()) catch e { fail Failure { message: "{e.unquoted()}" } }
  names = sensors.map(sensor => sensor.name)
  functions = Scripts.read(source, options.functions, names, options.follow) catch e {
    fail Failure { message: problem_text(file, e) }
  }

  var report = Report.new(file, sensors, lists_overlaps: options.overlaps)
  for function in functions {
    report.add_function(if options.ignore_else { function.without_defaults() } else { function })
  }

  report
}

fn main() -> u8 {
  options = cli.read<Options>("gapfinder") catch e { return cli.report(e) }
  report = check_script(options) catch e {
    return io.report(2, "gapfinder: {system.unquoted_line(e.message)}")
  }

  io.with_stdout(add => {
    for line in report.lines { add("{printf.replace_control_chars(line)}\n") }
  }) catch e {
    return io.report(2, "gapfinder: the report is incomplete: {e}")
  }

  if report.is_clean { 0 } else { 1 }
}
