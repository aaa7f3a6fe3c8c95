import ./conditions { Condition }
import ./reader_tests/helpers { converted, inside, last_condition, read_one }

fn reasons(test: Str) -> List<Text> { converted(test).unknowns().map(unknown => unknown.reason) }

test "each operator keeps its limit on the right side, whichever way it's written" {
  expect converted("p < 5") == :under(0, 5.0) and converted("5 > p") == :under(0, 5.0)
  expect converted("p <= -5") == :at_most(0, -5.0) and converted("-5 >= p") == :at_most(0, -5.0)
  expect converted("p > 5") == :opposite(:at_most(0, 5.0))
  expect converted("p >= 5") == :opposite(:under(0, 5.0))
  expect converted("p == 5") == converted("p >= 5 and p <= 5")
  expect converted("5 != p") == converted("not p == 5")
}

test "shorthands mean what their long forms do" {
  expect converted("1 < p <= 2") == converted("p > 1 and p <= 2")
  expect converted("p not in (1, 2)") == converted("not (p == 1 or p == 2)")
  expect converted("p") == converted("p != 0")
  expect converted("1 < 2") == :constant(true)
  expect converted(`row["t"] < 1`) == :under(1, 1.0)
}

test "`in` takes a tuple, a list or a set of limits" {
  limits = each("(1, 2)", "[1, 2]", `{1, 2}`)
  expect converted("p in {limits}") == converted("p == 1 or p == 2")
  expect converted("p in ()") == :constant(false)
}

test "`in` takes nothing else" {
  other = each("(1, q)", "(1, *more)", "range(3)", "limits")
  expect converted("p in {other}") is :unknown(_)
}

test "a comparison of two limits is settled as in Python" {
  left = each(1, 2, 3)
  (sign, holds) = each(
    ("<", left < 2),
    ("<=", left <= 2),
    (">", left > 2),
    (">=", left >= 2),
    ("==", left == 2),
    ("!=", left != 2),
  )
  expect converted("{left} {sign} 2.0") == :constant(holds)
}

test "a sensor with a sign, or inside a call, isn't that sensor" {
  expect converted(each("-p", "~p", "-p < 1", "abs(p) < 1")) is :unknown(_)
}

test "every unknown part of a condition is kept, in order" {
  expect converted("a or not (b and p < 1) or c").unknowns().map(unknown => unknown.source)
    == ["a", "b", "c"]
}

test "what can't be interpreted is kept, with the reason" {
  expect reasons("True or f(p)") == ["f(p) is neither a sensor with a range nor a constant"]
  expect reasons("0 < p < q") == ["q is neither a sensor with a range nor a constant"]
  expect reasons("p * 2 < 1") == ["p * 2 is neither a sensor with a range nor a constant"]
  expect reasons("p < row['t']") == ["it compares two sensors"]
  expect reasons("p is None") == ["it isn't a comparison of numbers"]
  expect reasons("p < 9007199254740993") == ["no float equals its limit"]
}

test "a method's branches come in order, with their lines" {
  source = """
    class Well:
      def f(p):
        if p<1: pass
        elif p<2:
          pass
        else:
          # why
          pass
    """
  expect read_one(source, "Well.f").chains[0].branches
      .map(branch => "{branch.line} {branch.source}")
    == ["3 p < 1", "4 p < 2", "6 else"]
}

test "an else's line isn't confused with a comment, or with another else" {
  source = """
    def f(p):
      if p < 1: pass
      elif p < 2:
        if a: pass
        else: pass
      # else
      else:
        pass
    """
  expect read_one(source).chains[0].branches.map(branch => branch.line) == [2, 3, 7]
}

// Each function that's read, with its line and how many chains it has.
fn outline(source: Str, names: [Text]) -> List<Text> {
  Scripts.read(source, names, ["p"], follows: false)
    .map(function => "{function.line} {function.name} {function.chains.size}")
}

test "the chains of an inner function aren't the function's" {
  inner = each("def g():", "async def g():")
  expect outline("def f(p):\n {inner}\n  if p < 1: pass", ["f"]) == ["2 f.g 1"]
  expect outline("def f(p): return lambda: 1 if p < 1 else 2", ["f"]) == ["1 f.<lambda> 1"]
}

test "inner definitions come in the order that they're written, wherever they are" {
  source = """
    def f(p):
      @check(lambda: 1 if p else 2)
      def g(key=lambda: 1 if p else 2):
        class C:
          def m(self): return 1 if p else 2
        return 1 if p else 2
      return (
        (lambda: 1 if p else 2)
        if run(lambda: 1 if p else 2) else None)
    """
  expect outline(source, ["f"]) == [
    "1 f 1", "2 f.<lambda> 1", "3 f.g 1", "3 f.<lambda> 1", "5 f.g.C.m 1", "8 f.<lambda> 1",
    "9 f.<lambda> 1",
  ]
}

test "a function has no chain to check only if it's named, and has none inside it" {
  source = "def f(p):\n def tidy():\n  def strip(): pass\n def grade():\n  if p: pass"
  expect outline(source, ["f"]) == ["4 f.grade 1"]
  expect outline(source, ["f.tidy"]) == ["2 f.tidy 0"]
  expect outline(source, ["f", "f.tidy"]) == ["2 f.tidy 0", "4 f.grade 1"]
  expect outline(source, [each("tidy", "f.strip", "f.", "f.grade.x")]) fails :no_such_function(_)
}

test "every definition of a name is read, and no other function" {
  source = """
    def f(p): pass
    if is_new:
      async def f(p): pass
    def g(p):
      def f(p): pass
    class Well:
      def f(p): pass
      class Head:
        def f(p): pass
    def f(p): pass
    """
  functions = Scripts.read(source, ["Well.Head.f", "f", "Well.f", "f"], ["p"], follows: false)
  expect functions.map(function => "{function.line} {function.name}")
    == ["9 Well.Head.f", "1 f", "3 f", "10 f", "7 Well.f"]
}

test "a script is decoded as it says, and isn't run" {
  source =
    concat(["# coding: latin-1\nraise SystemExit\ndef f(", [0xfe], "):\n if ", [0xfe], ": 0"])
  expect Scripts.read(source, ["f"], ["þ"], follows: false)[0].chains[0].branches[0].condition
    == converted("p")
}

test "an encoding may have its own way to write a line break" {
  source = "# coding: utf-7\ndef f(p):\n if p < 1: pass+AAoACgAK- else: pass"
  expect read_one(source).chains[0].branches.map(branch => branch.line) == [3, 6]
}

test "a comment may have bytes that aren't UTF-8, and a line may end in any way" {
  end = each("\n", "\r\n", "\r")
  comment = concat(["# ", [0xfe], end])
  code = "def f(p):{end} if p < 1: pass{end} else:{end}  pass{end}"
  expect Scripts.read(
    concat([comment, code]),
    ["f"],
    ["p"],
    follows: false,
  )[0].chains[0].branches[1].line == 4
  expect Scripts.read(
    concat([code, comment]),
    ["f"],
    ["p"],
    follows: false,
  )[0].chains[0].branches[1].line == 3
  expect read_one(code).chains[0].branches[1].line == 3
}

test "bad input is refused" {
  expect read_one("\ndef f(:") fails :not_python("line 2: invalid syntax")
  expect read_one("# coding: rune") fails :not_python("unknown encoding: rune")
  expect read_one("def g(): pass") fails :no_such_function("f")
  expect Scripts.read("", [], ["p + 1"], follows: false) fails :not_a_sensor("p + 1")
  expect Scripts.read("", [], ["r['t']", `r["t"]`], follows: false) fails :repeated_sensor(`r["t"]`)
}

test "each attribute and item is a sensor of its own" {
  parts: List<Text> = [
    "well.p", "well.t", "well['p']", "well.head.p", "other.p", "row[0]", "row[3].p", "row[1]",
  ]
  start = "def f(well, other, row):\n if"
  for at, sensor in parts {
    expect last_condition("{start} {sensor} < 1: pass", parts) == :under(at, 1.0)
  }

  other = each("well", "well.q", "well.head", "well.p.raw", "p", "row[2]", "row[i]")
  expect last_condition("{start} {other} < 1: pass", parts) is :unknown(_)
}

// Converts `p < {limit}` in a function that comes after some other code.
fn under_limit(before: Str, limit: Str) -> Condition {
  last_condition("{before}\ndef f(p, given=5):\n if p < {limit}: pass")
}

test "a limit may be a named constant, or arithmetic on constants" {
  expect under_limit("A = 4\nB: float = A * 2 + 0.5", "B - A") == :under(0, 4.5)
  expect under_limit("A, B = 1, 2\nC = D = -B", "A / C + D") == :under(0, -2.5)
  expect under_limit("", "0.1 + 0.2") == :under(0, 0.30000000000000004)
  expect under_limit("", "10 ** 3") == :under(0, 1000.0)
  expect under_limit("A = 4\ndef g(A): A = 5", "A") == :under(0, 4.0)
  expect under_limit("from m import *\nA = 4", "A") == :under(0, 4.0)
  expect last_condition("A = 1\ndef f(p):\n A = 2\n if p < A: pass") == :under(0, 2.0)
}

test "a limit's arithmetic is Python's" {
  (limit, number) = each(
    ("7 / 2", 3.5),
    ("7 // 2", 3.0),
    ("-7 // 2", -4.0),
    ("7.5 // 2", 3.0),
    ("-7 % 4", 1.0),
    ("2 ** -1", 0.5),
    ("+7 - 2", 5.0),
    ("2 ** 53 + 1 - 2 ** 53", 1.0),  // In floats, this would be 0.
  )
  expect under_limit("", limit) == :under(0, number)
}

test "a limit may be infinite" {
  infinity = each("float('inf')", "math.inf", "inf", "1e999")
  expect under_limit("import math\nfrom math import inf", infinity) == :under(0, F64.infinity())
}

test "infinity is known under another name, and after an `import *`" {
  (before, limit) = each(
    ("import math as m", "m.inf"),
    ("from math import inf as most", "most"),
    ("import math\nfrom site_limits import *", "math.inf"),
    ("from site_limits import *", "float('inf')"),
  )
  expect under_limit(before, limit) == :under(0, F64.infinity())
}

test "nothing else is taken for infinity" {
  (before, limit) = each(
    ("import math", "math.pi"),
    ("from math import pi", "pi"),
    ("from math import pi", "inf"),
    ("import site_limits", "site_limits.inf"),
    ("import site_limits as math", "math.inf"),
    ("from site_limits import inf", "inf"),
    ("from .math import inf", "inf"),
  )
  expect under_limit(before, limit) is :unknown(_)
}

test "a name in a class or another function doesn't unfix a constant" {
  other = each("class C: A = 2", "def g(): A = 2", "async def g(): A = 2")
  expect under_limit("A = 1\n{other}", "A") == :under(0, 1.0)
}

test "a name that may have another value isn't a constant" {
  before = each(
    "A = 1\nA = 2",
    "A = 1\nA += 1",
    "if x: A = 1",
    "A = 1\nif x: A = 2",
    "A = 1\ndef tune():\n global A\n A = 2",
    "A = 1\nfrom site_limits import *",
    "A = 1\ntry: from site_limits import *\nexcept ImportError: pass",
    "from site_limits import A",
    "A, *B = *x, 1",
    "*B, A = 1, 2, 3",
    "A = 1\ndef g(x=(A := 2)): pass",
    "A = read_limit()",
  )
  expect under_limit(before, "A") is :unknown(_)
  expect under_limit("given = 1", "given") is :unknown(_)
  expect under_limit("def float(x): return 1", "float('inf')") is :unknown(_)
}

test "nor is a name that the script may set without naming it" {
  before = each(
    "A = 1\nglobals().update(json.load(site_file))",
    "names = globals()\nA = 1\nnames['A'] = 2",
    "A = 1\nexec(open('site.cfg').read())",
    "A = 1\nsetattr(sys.modules[__name__], name, 2)",
    "def tune(name, limit): globals()[name] = limit\nA = 1",
  )
  expect under_limit(before, "A") is :unknown(_)
}

test "nor is a local before it's set, or a name that a class rewrites" {
  expect last_condition("A = 1\ndef f(p):\n if p < A: pass\n A = 2") is :unknown(_)
  method = read_one("__A = 1\nclass W:\n def f(p):\n  if p < __A: pass", "W.f")
  expect method.chains[0].branches[0].condition is :unknown(_)
}

test "a limit that isn't a usable number isn't interpreted" {
  limit = each("1 / 0", "float('nan')", "9 ** 9 ** 9 ** 9", "(-1) ** 0.5", "'5'", "None", "1j")
  expect under_limit("", limit) is :unknown(_)
}

test "NaN isn't compared, even with another limit" {
  nan = each("float('nan')", "1e999 - 1e999")
  expect converted("{nan} < 1") is :unknown(_)
}

test "a limit is never worked out by running it" {
  long_sum = "1 + ".repeat(900) + "1"
  limit = each("len('abc')", "max(1, 2)", "1 << 2", "__import__('sys').exit()", long_sum)
  expect under_limit("A = {limit}", "A") is :unknown(_)
}

test "a condition that Python can't write back out is still reported" {
  limit = each("0x" + "f".repeat(9000), "f'''\{g(\"\"\"\u{1}\n\"\"\")}'''")
  expect converted("p < {limit}") is :unknown(_)
}

test "a script that's nested too deeply is refused" {
  nots = "not ".repeat(each(900, 9000))
  expect converted("{nots}p") fails :not_python(_)
  expect converted("p < " + "1 + ".repeat(9000) + "1") fails :not_python(_)
}

test "an enclosing function's limit counts only if it would where the inner one is defined" {
  expect inside("A = 2", "p < A") == :under(0, 2.0)
  expect inside("import math", "p < math.inf") == :under(0, F64.infinity())
  expect inside("float = int", "p < float('1')") is :unknown(_)
  expect inside("A = 2", "p < A", later: each("A = 3", "del A")) is :unknown(_)
  expect inside("pass", "p < A", later: "A = 2").unknowns().map(unknown => unknown.reason)
    == ["the function doesn't set A until later"]
  expect last_condition("def f(p):\n def g():\n  A = 3\n  if p < A: pass\n A = 2") == :under(0, 3.0)
  expect last_condition("A = 1\ndef f(p):\n def g(): return lambda: 1 if p < A else 0\n A = 2")
    is :unknown(_)
  expect last_condition("A = 1\ndef f(p):\n def g():\n  B = A\n  if p < B: pass\n A = 2")
    is :unknown(_)
}

test "a name in a class, a comprehension or another inner function doesn't hide the module's" {
  other = each("class C: A = 2", "[A for A in row]", "def h(A): pass", "h = lambda: (A := 2)")
  expect inside(other, "p < A") == :under(0, 1.0)
}

test "a class's body sees the function's names, but not its own attributes or a rewritten name" {
  start = "A = __A = 1\ndef f():\n B = 2\n class C:"
  expect last_condition("{start}\n  if p < A + B: pass") == :under(0, 3.0)
  expect last_condition("{start}\n  if p < __A: pass") is :unknown(_)
  expect last_condition("{start}\n  {each("A = 2", "p *= 10")}\n  if p < A: pass") is :unknown(_)
}

// Whether a statement for the high readings leaves, so that the next `if` continues its chain.
fn stops(before: Str, statement: Str) -> Bool {
  chains = read_one("{before}\ndef f(p):\n if p > 9: {statement}\n if p < 1: pass").chains
  chains.any(chain => chain.branches.any(branch => branch.line != chain.line))
}

test "a call of exit stops the script under any name that's imported for it" {
  (before, statement) = each(
    ("import sys", "sys.exit(1)"),
    ("pass", "quit()"),
    ("pass", "import sys; sys.exit()"),
    ("if __name__ == '__main__': import sys", "sys.exit()"),
    ("from sys import *", "exit()"),
    ("from tools import *\nimport sys", "sys.exit()"),
    ("import sys\nsys.exit = print", "quit()"),
  )
  expect stops(before, statement)
}

test "any other call may come back" {
  (before, statement) = each(
    ("import os", "os.exit()"),
    ("import sys", "sys.quit()"),
    ("import sys", "app.sys.exit()"),
    ("import sys", "is_fatal and sys.exit()"),
    ("import sys", "sys.exit() if is_fatal else log()"),
    ("import sys", "sys.exit"),
    ("import tools as sys", "sys.exit()"),
    ("from .sys import exit", "exit()"),
    ("import sys\nfrom tools import *", "sys.exit()"),
    ("if is_strict: from sys import exit as print", "print()"),
    ("import sys\neval(patch)", "sys.exit()"),
  )
  expect not stops(before, statement)
}

test "a class's own exit may come back" {
  source = "def f(p):\n class C:\n  exit = print\n  if p > 9: exit()\n  if p < 1: pass"
  expect read_one(source).chains.size == 2
}

test "a lambda may call a comprehension's variable" {
  name = each("step", "exit")
  source = "def f(steps): return [lambda p: {name}() if p < 1 else 0 for {name} in steps]"
  expect Scripts.read(source, ["f"], ["p"], follows: true)[0].chains.size == 1
}
