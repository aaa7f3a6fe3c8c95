// What the tests of the Python side share. Each reads a script through the Scripts port.
import ../conditions { Condition }
import ../report { Report }
import ../scripts { Function, Scripts }
import ../sensors { parse_sensor }

const usual_sensors: List<Text> = ["p", "row['t']"]

pub fn read_one(source: Str, name: Str = "f", sensors: [Text] = usual_sensors) -> Function {
  Scripts.read(source, [name], sensors, follows: false)[0]
}

// The condition of the first branch in `f`'s last chain.
pub fn last_condition(source: Str, sensors: [Text] = usual_sensors) -> Condition {
  chains = read_one(source, sensors: sensors).chains
  chains[chains.size - 1].branches[0].condition
}

pub fn converted(test: Str) -> Condition { last_condition("def f(p, row):\n  if {test}: pass") }

// Converts a test in a function inside `f`, between two of `f`'s statements.
pub fn inside(before: Str, test: Str, later: Str = "pass") -> Condition {
  last_condition("A = 1\ndef f(p, row):\n {before}\n def g():\n  if {test}: pass\n {later}")
}

// Reports on the function f, each of whose sensors ranges from 0 to 100.
pub fn report_on(source: Str, names: [Text] = ["p", "t"], follows: Bool = false) -> Report {
  var report = Report.new("w.py", names.map(name => parse_sensor("{name}=0..100")))
  for function in Scripts.read(source, ["f"], names, follows) { report.add_function(function) }
  report
}

pub fn followed(source: Str) -> Report { report_on(source, ["p"], follows: true) }
