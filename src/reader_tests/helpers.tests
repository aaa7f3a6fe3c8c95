// What the tests of the Python side share. They all go through the Scripts port.
import ../conditions { Condition }
import ../scripts { Function, Scripts }

const usual_sensors: List<Text> = ["p", "row['t']"]

pub fn read_one(source: Str, name: Str = "f", sensors: [Text] = usual_sensors) -> Function {
  Scripts.read(source, [name], sensors, follows: false)[0]
}

// The condition of the first branch in `f`'s last chain.
pub fn last_condition(source: Str, sensors: [Text] = usual_sensors) -> Condition {
  chains = read_one(source, sensors: sensors).chains
  chains[chains.size - 1].branches[0].condition
}

pub fn converted(test: Str) -> Condition { last_condition("def f(p, row):\n  if {test}: pass") }

// Converts a test in a function inside `f`, between two of `f`'s statements.
pub fn inside(before: Str, test: Str, later: Str = "pass") -> Condition {
  last_condition("A = 1\ndef f(p, row):\n {before}\n def g():\n  if {test}: pass\n {later}")
}
