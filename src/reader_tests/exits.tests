// Which calls stop the script.
import ./helpers { read_one }

// Whether a statement for the high readings leaves, so that the next `if` continues its chain.
fn stops(before: Str, statement: Str) -> Bool {
  chains = read_one("{before}\ndef f(p):\n if p > 9: {statement}\n if p < 1: pass").chains
  chains.any(chain => chain.branches.any(branch => branch.line != chain.line))
}

test "a call of exit stops the script under any name that's imported for it" {
  (before, statement) = each(
    ("import sys", "sys.exit(1)"),
    ("pass", "quit()"),
    ("pass", "import sys; sys.exit()"),
    ("if __name__ == '__main__': import sys", "sys.exit()"),
    ("from sys import *", "exit()"),
    ("from tools import *\nimport sys", "sys.exit()"),
    ("import sys\nsys.exit = print", "quit()"),
  )
  expect stops(before, statement)
}

test "any other call may come back" {
  (before, statement) = each(
    ("import os", "os.exit()"),
    ("import sys", "sys.quit()"),
    ("import sys", "app.sys.exit()"),
    ("import sys", "is_fatal and sys.exit()"),
    ("import sys", "sys.exit() if is_fatal else log()"),
    ("import sys", "sys.exit"),
    ("import tools as sys", "sys.exit()"),
    ("from .sys import exit", "exit()"),
    ("import sys\nfrom tools import *", "sys.exit()"),
    ("if is_strict: from sys import exit as print", "print()"),
    ("import sys\neval(patch)", "sys.exit()"),
  )
  expect not stops(before, statement)
}

test "a class's own exit may come back" {
  source = "def f(p):\n class C:\n  exit = print\n  if p > 9: exit()\n  if p < 1: pass"
  expect read_one(source).chains.size == 2
}
