// Reads the chains in a Python script's functions. scripts.py answers the port, with Python's own
// parser, and never runs the script.
import ./chains { Chain }
import ./flows { Flow }

// A function has a flow if it's followed.
pub data Function { name: Text, line: Int, chains: List<Chain>, flow: Flow? = none }

pub fn Function.without_defaults(self) -> Function {
  // Every chain loses its `else`, and nothing else changes.
  claim result.name == @name and result.line == @line and result.chains.size == @chains.size
  claim identical(result.flow, @flow)
  claim every at, chain in @chains {
    result.chains[at].line == chain.line
      and result.chains[at].passes_on == chain.passes_on
      and identical(result.chains[at].reached_when, chain.reached_when)
      and identical(
        result.chains[at].branches,
        chain.branches.filter(branch => not branch.is_default),
      )
  }

  var function = self
  for edit chain in function.chains { chain.branches.retain(branch => not branch.is_default) }
  function
}

pub type Problem =
  | not_python(reason: Text)
  | no_such_function(name: Text)
  | not_a_sensor(name: Text)
  | repeated_sensor(name: Text)

pub port Scripts {
  // Each function is followed by those inside it. One with no chain is left out, unless it's named
  // and there's no chain inside it either.
  // The conditions refer to sensors by their positions in `sensors`. No function is followed
  // without `follows`.
  read(source: [u8], functions: [Text], sensors: [Text], follows: Bool) readonly -> List<Function>
    fails Problem
}
