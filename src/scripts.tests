import ./conditions { Condition }

fn read_one(source: Str, name: Str = "f") -> Function {
  Scripts.read(source, [name], ["p", "row['t']"], follows: false)[0]
}

fn converted(test: Str) -> Condition {
  read_one("def f(p, row):\n  if {test}: pass").chains[0].branches[0].condition
}

fn reasons(test: Str) -> List<Text> { converted(test).unknowns().map(unknown => unknown.reason) }

test "each operator keeps its limit on the right side, whichever way it's written" {
  expect converted("p < 5") == :under(0, 5.0) and converted("5 > p") == :under(0, 5.0)
  expect converted("p <= -5") == :at_most(0, -5.0) and converted("-5 >= p") == :at_most(0, -5.0)
  expect converted("p > 5") == :opposite(:at_most(0, 5.0))
  expect converted("p >= 5") == :opposite(:under(0, 5.0))
  expect converted("p == 5") == converted("p >= 5 and p <= 5")
  expect converted("5 != p") == converted("not p == 5")
}

test "shorthands mean what their long forms do" {
  expect converted("1 < p <= 2") == converted("p > 1 and p <= 2")
  expect converted("p not in (1, 2)") == converted("not (p == 1 or p == 2)")
  expect converted("p") == converted("p != 0")
  expect converted("1 < 2") == :constant(true)
  expect converted(`row["t"] < 1`) == :under(1, 1.0)
}

test "`in` takes a tuple, a list or a set of limits" {
  limits = each("(1, 2)", "[1, 2]", `{1, 2}`)
  expect converted("p in {limits}") == converted("p == 1 or p == 2")
  expect converted("p in ()") == :constant(false)
}

test "`in` takes nothing else" {
  other = each("(1, q)", "(1, *more)", "range(3)", "limits")
  expect converted("p in {other}") is :unknown(_)
}

test "a comparison of two limits is settled as in Python" {
  left = each(1, 2, 3)
  (sign, holds) = each(
    ("<", left < 2),
    ("<=", left <= 2),
    (">", left > 2),
    (">=", left >= 2),
    ("==", left == 2),
    ("!=", left != 2),
  )
  expect converted("{left} {sign} 2.0") == :constant(holds)
}

test "a sensor with a sign, or inside a call, isn't that sensor" {
  expect converted(each("-p", "~p", "-p < 1", "abs(p) < 1")) is :unknown(_)
}

test "every unknown part of a condition is kept, in order" {
  expect converted("a or not (b and p < 1) or c").unknowns().map(unknown => unknown.source)
    == ["a", "b", "c"]
}

test "what can't be interpreted is kept, with the reason" {
  expect reasons("True or f(p)") == ["f(p) is neither a sensor with a range nor a constant"]
  expect reasons("0 < p < q") == ["q is neither a sensor with a range nor a constant"]
  expect reasons("p * 2 < 1") == ["p * 2 is neither a sensor with a range nor a constant"]
  expect reasons("p < row['t']") == ["it compares two sensors"]
  expect reasons("p is None") == ["it isn't a comparison of numbers"]
  expect reasons("p < 9007199254740993") == ["no float equals its limit"]
}

test "a method's branches come in order, with their lines" {
  source = """
    class Well:
      def f(p):
        if p<1: pass
        elif p<2:
          pass
        else:
          # why
          pass
    """
  expect read_one(source, "Well.f").chains[0].branches
      .map(branch => "{branch.line} {branch.source}")
    == ["3 p < 1", "4 p < 2", "6 else"]
}

test "an else's line isn't confused with a comment, or with another else" {
  source = """
    def f(p):
      if p < 1: pass
      elif p < 2:
        if a: pass
        else: pass
      # else
      else:
        pass
    """
  expect read_one(source).chains[0].branches.map(branch => branch.line) == [2, 3, 7]
}

// Each function that's read, with its line and how many chains it has.
fn outline(source: Str, names: [Text]) -> List<Text> {
  Scripts.read(source, names, ["p"], follows: false)
    .map(function => "{function.line} {function.name} {function.chains.size}")
}

test "the chains of an inner function aren't the function's" {
  inner = each("def g():", "async def g():")
  expect outline("def f(p):\n {inner}\n  if p < 1: pass", ["f"]) == ["2 f.g 1"]
  expect outline("def f(p): return lambda: 1 if p < 1 else 2", ["f"]) == ["1 f.<lambda> 1"]
}

test "inner definitions come in the order that they're written, wherever they are" {
  source = """
    def f(p):
      @check(lambda: 1 if p else 2)
      def g(key=lambda: 1 if p else 2):
        class C:
          def m(self): return 1 if p else 2
        return 1 if p else 2
      return (
        (lambda: 1 if p else 2)
        if run(lambda: 1 if p else 2) else None)
    """
  expect outline(source, ["f"]) == [
    "1 f 1", "2 f.<lambda> 1", "3 f.g 1", "3 f.<lambda> 1", "5 f.g.C.m 1", "8 f.<lambda> 1",
    "9 f.<lambda> 1",
  ]
}

test "a function has no chain to check only if it's named, and has none inside it" {
  source = "def f(p):\n def tidy():\n  def strip(): pass\n def grade():\n  if p: pass"
  expect outline(source, ["f"]) == ["4 f.grade 1"]
  expect outline(source, ["f.tidy"]) == ["2 f.tidy 0"]
  expect outline(source, ["f", "f.tidy"]) == ["2 f.tidy 0", "4 f.grade 1"]
  expect outline(source, [each("tidy", "f.strip", "f.", "f.grade.x")]) fails :no_such_function(_)
}

test "every definition of a name is read, and no other function" {
  source = """
    def f(p): pass
    if is_new:
      async def f(p): pass
    def g(p):
      def f(p): pass
    class Well:
      def f(p): pass
      class Head:
        def f(p): pass
    def f(p): pass
    """
  functions = Scripts.read(source, ["Well.Head.f", "f", "Well.f", "f"], ["p"], follows: false)
  expect functions.map(function => "{function.line} {function.name}")
    == ["9 Well.Head.f", "1 f", "3 f", "10 f", "7 Well.f"]
}

test "a script is decoded as it says, and isn't run" {
  source =
    concat(["# coding: latin-1\nraise SystemExit\ndef f(", [0xfe], "):\n if ", [0xfe], ": 0"])
  expect Scripts.read(source, ["f"], ["þ"], follows: false)[0].chains[0].branches[0].condition
    == converted("p")
}

test "an encoding may have its own way to write a line break" {
  source = "# coding: utf-7\ndef f(p):\n if p < 1: pass+AAoACgAK- else: pass"
  expect read_one(source).chains[0].branches.map(branch => branch.line) == [3, 6]
}

test "a comment may have bytes that aren't UTF-8, and a line may end in any way" {
  end = each("\n", "\r\n", "\r")
  comment = concat(["# ", [0xfe], end])
  code = "def f(p):{end} if p < 1: pass{end} else:{end}  pass{end}"
  expect Scripts.read(
    concat([comment, code]),
    ["f"],
    ["p"],
    follows: false,
  )[0].chains[0].branches[1].line == 4
  expect Scripts.read(
    concat([code, comment]),
    ["f"],
    ["p"],
    follows: false,
  )[0].chains[0].branches[1].line == 3
  expect read_one(code).chains[0].branches[1].line == 3
}

test "bad input is refused" {
  expect read_one("\ndef f(:") fails :not_python("line 2: invalid syntax")
  expect read_one("# coding: rune") fails :not_python("unknown encoding: rune")
  expect read_one("def g(): pass") fails :no_such_function("f")
  expect Scripts.read("", [], ["p + 1"], follows: false) fails :not_a_sensor("p + 1")
  expect Scripts.read("", [], ["r['t']", `r["t"]`], follows: false) fails :repeated_sensor(`r["t"]`)
}

// The condition of the first branch in `f`'s last chain.
fn last_condition(source: Str) -> Condition {
  chains = read_one(source).chains
  chains[chains.size - 1].branches[0].condition
}

test "a sensor that the function changes isn't interpreted" {
  change = each("p = p * 10", "p += 1", "(p := 1)", "for p in x: pass", "import p", "p, q = x")
  expect last_condition("def f(p):\n {change}\n if p < 1: pass").unknowns()[0].reason
    == "the function changes p"
}

test "nor is an item that may be replaced" {
  change = each("row['t'] = 0", "row[key] *= 2", "row = other", "del row['t']")
  expect last_condition("def f(row):\n {change}\n if row['t'] < 1: pass") is :unknown(_)
}

test "every way to bind a name changes a sensor, and unfixes a constant" {
  binding = each(
    "del X",
    "X: float = 1",
    "with open_well() as X: pass",
    "from site import reading as X",
    "import X.tools",
    "def X(): pass",
    "class X: pass",
    "try: pass\n except Error as X: pass",
    "match x:\n  case X: pass",
    "match x:\n  case 1 as X: pass",
    "match x:\n  case [1, *X]: pass",
    "match x:\n  case \{'a': 1, **X}: pass",
    "def reset():\n  nonlocal X",
    "def reset():\n  nonlocal X\n  X = 0",
  )
  expect last_condition("def f(p):\n {binding.replace("X", "p")}\n if p < 1: pass") is :unknown(_)
  expect last_condition("def f(p):\n X = 1\n {binding}\n if p < X: pass") is :unknown(_)
  expect last_condition("def f(p):\n {binding}\n if p < 1: pass") == :under(0, 1.0)
}

const parts: List<Text> = [
  "well.p", "well.t", "well['p']", "well.head.p", "other.p", "row[0]", "row[3].p", "row[1]",
]

// Converts `{sensor} < 1` after a statement, with the parts as sensors.
fn after(statement: Str, sensor: Str) -> Condition {
  source = "def f(well, other, row):\n {statement}\n if {sensor} < 1: pass"
  Scripts.read(source, ["f"], parts, follows: false)[0].chains[0].branches[0].condition
}

test "each attribute and item is a sensor of its own" {
  for at, sensor in parts { expect after("pass", sensor) == :under(at, 1.0) }
  expect after("pass", each("well", "well.q", "well.head", "well.p.raw", "p", "row[2]", "row[i]"))
    is :unknown(_)
}

test "an attribute isn't interpreted if it, or what holds it, may be replaced" {
  (change, sensor) = each(
    ("well.p = 0", "well.p"),
    ("well.p += 1", "well.p"),
    ("del well.p", "well.p"),
    ("well.p, x = pair", "well.p"),
    ("for well.p in xs: pass", "well.p"),
    ("well = other", "well.p"),
    ("well.head = other", "well.head.p"),
    ("well.head.p = 0", "well.head.p"),
    ("row[i].p = 0", "row[3].p"),
  )
  expect after(change, sensor).unknowns().map(unknown => unknown.reason)
    == ["the function changes {sensor}"]
}

test "a sensor may be changed through another name for what holds it" {
  (change, sensor) = each(
    ("w = well; w.p = 0", "well.p"),
    ("w: Well = well; w.p = 0", "well.p"),
    ("v = w = well; u = w; u.p = 0", "well.p"),
    ("head = well.head; head.p = 0", "well.head.p"),
    ("cells = row; cells[i] = 0", "row[1]"),
  )
  expect after(change, sensor) is :unknown(_)
  expect last_condition("def f(a):\n row = a.row\n a.row['t'] = 0\n if row['t'] < 1: pass")
    is :unknown(_)

  expect after(each("w = well; w.t = 0", "w = other; w.p = 0"), "well.p") == :under(0, 1.0)
  expect last_condition("def f(a):\n p = a.p\n a.p = 0\n if p < 1: pass") == :under(0, 1.0)
}

test "that name may come from a loop or a tuple, or be set again" {
  (change, sensor) = each(
    ("for w in (well, other): w.p -= 40", "well.p"),
    ("w = well; w.p -= 40; w = other", "well.p"),
    ("w, v = well, other; w.p *= 10", "well.p"),
    ("w = row[i]; w.p *= 10", "row[3].p"),
    ("other.source = well; other.source.p = 0", "well.p"),
  )
  expect after(change, sensor) is :unknown(_)
  expect last_condition("def f(rows, i):\n row = rows[i]\n rows[i]['t'] = 0\n if row['t'] < 1: 0")
    is :unknown(_)
}

test "a list's or a dict's own methods change its items, and setattr an attribute" {
  (change, sensor) = each(
    ("row.pop(0)", "row[1]"),
    ("well.update(p=0)", "well['p']"),
    ("setattr(well, 'p', 0)", "well.p"),
  )
  expect after(change, sensor) is :unknown(_)
}

test "a sensor may be changed by one of the script's own functions" {
  source = each(
    "def to_bar(r): r['t'] *= 10\ndef f(row):\n to_bar(row)\n if row['t'] < 1: pass",
    "def f(row):\n def to_bar(r): r['t'] *= 10\n to_bar(row)\n if row['t'] < 1: pass",
    "class R:\n def cool(self): self['t'] -= 30\ndef f(row):\n row.cool()\n if row['t'] < 1: pass",
    "def vent():\n global p\n p -= 30\ndef f():\n vent()\n if p < 1: pass",
    "def vent(name): globals()[name] -= 30\ndef f():\n vent('p')\n if p < 1: pass",
  )
  expect last_condition(source) is :unknown(_)
}

test "a helper may be inherited, or return what holds the sensor" {
  source = each(
    "class A:\n def __init__(a, r): r['t'] *= 10\nclass B(A): pass\ndef f(row):\n B(row)",
    "class A:\n def to_bar(r): r['t'] *= 10\nclass B(A): pass\ndef f(row):\n B.to_bar(row)",
    "def latest(): return row\ndef f():\n latest()['t'] *= 10",
    "def each(): yield row\ndef f():\n for r in each(): r['t'] *= 10",
    "def f(row):\n super().update(t=0)",
  )
  expect last_condition("{source}\n if row['t'] < 1: pass") is :unknown(_)
}

test "a helper doesn't change a global that it only reads, or a parameter of the same name" {
  source = each(
    "def show():\n global p\n print(p)\ndef f():\n show()",
    "def show(): p = 0\ndef f():\n show()",
    "def vent():\n global p\n p -= 30\ndef f(p):\n vent()",
    "def vent():\n global p\n p -= 30\ndef f():\n f()",
  )
  expect last_condition("{source}\n if p < 1: pass") == :under(0, 1.0)
}

test "a sensor may be changed through its holder's dict of attributes, or by a deque's methods" {
  expect after(each("well.__dict__.update(p=0)", "vars(well)['p'] = 0"), "well.p") is :unknown(_)
  expect after(each("row.popleft()", "row.rotate()"), "row[1]") is :unknown(_)
}

test "a write changes a sensor however it's spelled" {
  (change, sensor) = each(
    ("object.__setattr__(well, 'p', 0)", "well.p"),
    ("fields = vars(well); fields['p'] = 0", "well.p"),
    ("well.__dict__ = saved", "well.p"),
    ("exec('well.p = 0')", "well.p"),
    ("well.__setitem__('p', 0)", "well['p']"),
    ("list.sort(row)", "row[1]"),
  )
  expect after(change, sensor) is :unknown(_)
}

test "deleting an item of a list changes the items after it" {
  expect after("del row[0]", "row[1]") is :unknown(_)
  expect after("row[0] = 0", "row[1]") == after("pass", "row[1]")
  expect after("del well['t']", "well['p']") == after("pass", "well['p']")
}

test "setting one attribute leaves the others alone" {
  change = each(
    "well.t = 0",
    "other.p = well.p",
    "well.head.p = 0",
    "well['t'] = 0",
    "well[0] = 0",
    "p = well.p",
    "get().p = 0",
  )
  expect after(change, "well.p") == :under(0, 1.0)
}

test "keeping results beside a sensor doesn't change it" {
  statement = each(
    "kinds = [None] * len(rows); kinds[i] = row",
    "out = Result(row['id']); out['t'] = row['t']",
    "out = \{'row': row}; out[key] = 0",
    "row['last']['t'] = row['t']",
    "seen.append(row); seen.sort()",
    "score = rate(row); score += 1",
  )
  source = "def f(rows):\n for i, row in enumerate(rows):\n  {statement}\n  if row['t'] < 1: pass"
  expect last_condition(source) == :under(1, 1.0)
}

test "a sensor may be a global, or a local that's set once before it's compared" {
  setup = each("pass", "p = well.read()", "row['other'] = 1")
  expect last_condition("def f(well):\n {setup}\n if p < 1: pass") == converted("p < 1")
  expect last_condition("def f():\n if p < 1: pass\n p = 2") is :unknown(_)
}

// Converts `p < {limit}` in a function that comes after some other code.
fn under_limit(before: Str, limit: Str) -> Condition {
  last_condition("{before}\ndef f(p, given=5):\n if p < {limit}: pass")
}

test "a limit may be a named constant, or arithmetic on constants" {
  expect under_limit("A = 4\nB: float = A * 2 + 0.5", "B - A") == :under(0, 4.5)
  expect under_limit("A, B = 1, 2\nC = D = -B", "A / C + D") == :under(0, -2.5)
  expect under_limit("", "0.1 + 0.2") == :under(0, 0.30000000000000004)
  expect under_limit("", "10 ** 3") == :under(0, 1000.0)
  expect under_limit("A = 4\ndef g(A): A = 5", "A") == :under(0, 4.0)
  expect under_limit("from m import *\nA = 4", "A") == :under(0, 4.0)
  expect last_condition("A = 1\ndef f(p):\n A = 2\n if p < A: pass") == :under(0, 2.0)
}

test "a limit's arithmetic is Python's" {
  (limit, number) = each(
    ("7 / 2", 3.5),
    ("7 // 2", 3.0),
    ("-7 // 2", -4.0),
    ("7.5 // 2", 3.0),
    ("-7 % 4", 1.0),
    ("2 ** -1", 0.5),
    ("+7 - 2", 5.0),
    ("2 ** 53 + 1 - 2 ** 53", 1.0),  // In floats, this would be 0.
  )
  expect under_limit("", limit) == :under(0, number)
}

test "a limit may be infinite" {
  infinity = each("float('inf')", "math.inf", "inf", "1e999")
  expect under_limit("import math\nfrom math import inf", infinity) == :under(0, F64.infinity())
}

test "infinity is known under another name, and after an `import *`" {
  (before, limit) = each(
    ("import math as m", "m.inf"),
    ("from math import inf as most", "most"),
    ("import math\nfrom site_limits import *", "math.inf"),
    ("from site_limits import *", "float('inf')"),
  )
  expect under_limit(before, limit) == :under(0, F64.infinity())
}

test "nothing else is taken for infinity" {
  (before, limit) = each(
    ("import math", "math.pi"),
    ("from math import pi", "pi"),
    ("from math import pi", "inf"),
    ("import site_limits", "site_limits.inf"),
    ("import site_limits as math", "math.inf"),
    ("from site_limits import inf", "inf"),
    ("from .math import inf", "inf"),
  )
  expect under_limit(before, limit) is :unknown(_)
}

test "a name in a class or another function doesn't unfix a constant" {
  other = each("class C: A = 2", "def g(): A = 2", "async def g(): A = 2")
  expect under_limit("A = 1\n{other}", "A") == :under(0, 1.0)
}

test "a name that may have another value isn't a constant" {
  before = each(
    "A = 1\nA = 2",
    "A = 1\nA += 1",
    "if x: A = 1",
    "A = 1\nif x: A = 2",
    "A = 1\ndef tune():\n global A\n A = 2",
    "A = 1\nfrom site_limits import *",
    "A = 1\ntry: from site_limits import *\nexcept ImportError: pass",
    "from site_limits import A",
    "A, *B = *x, 1",
    "*B, A = 1, 2, 3",
    "A = 1\ndef g(x=(A := 2)): pass",
    "A = read_limit()",
  )
  expect under_limit(before, "A") is :unknown(_)
  expect under_limit("given = 1", "given") is :unknown(_)
  expect under_limit("def float(x): return 1", "float('inf')") is :unknown(_)
}

test "nor is a name that the script may set without naming it" {
  before = each(
    "A = 1\nglobals().update(json.load(site_file))",
    "names = globals()\nA = 1\nnames['A'] = 2",
    "A = 1\nexec(open('site.cfg').read())",
    "A = 1\nsetattr(sys.modules[__name__], name, 2)",
    "def tune(name, limit): globals()[name] = limit\nA = 1",
  )
  expect under_limit(before, "A") is :unknown(_)
}

test "nor is a local before it's set, or a name that a class rewrites" {
  expect last_condition("A = 1\ndef f(p):\n if p < A: pass\n A = 2") is :unknown(_)
  method = read_one("__A = 1\nclass W:\n def f(p):\n  if p < __A: pass", "W.f")
  expect method.chains[0].branches[0].condition is :unknown(_)
}

test "a limit that isn't a usable number isn't interpreted" {
  limit = each("1 / 0", "float('nan')", "9 ** 9 ** 9 ** 9", "(-1) ** 0.5", "'5'", "None", "1j")
  expect under_limit("", limit) is :unknown(_)
}

test "NaN isn't compared, even with another limit" {
  nan = each("float('nan')", "1e999 - 1e999")
  expect converted("{nan} < 1") is :unknown(_)
}

test "a limit is never worked out by running it" {
  long_sum = "1 + ".repeat(900) + "1"
  limit = each("len('abc')", "max(1, 2)", "1 << 2", "__import__('sys').exit()", long_sum)
  expect under_limit("A = {limit}", "A") is :unknown(_)
}

test "a condition that Python can't write back out is still reported" {
  limit = each("0x" + "f".repeat(9000), "f'''\{g(\"\"\"\u{1}\n\"\"\")}'''")
  expect converted("p < {limit}") is :unknown(_)
}

test "a script that's nested too deeply is refused" {
  nots = "not ".repeat(each(900, 9000))
  expect converted("{nots}p") fails :not_python(_)
  expect converted("p < " + "1 + ".repeat(9000) + "1") fails :not_python(_)
}

// Converts a test in a function inside `f`, between two of `f`'s statements.
fn inside(before: Str, test: Str, later: Str = "pass") -> Condition {
  last_condition("A = 1\ndef f(p, row):\n {before}\n def g():\n  if {test}: pass\n {later}")
}

test "an enclosing function's limit counts only if it would where the inner one is defined" {
  expect inside("A = 2", "p < A") == :under(0, 2.0)
  expect inside("import math", "p < math.inf") == :under(0, F64.infinity())
  expect inside("float = int", "p < float('1')") is :unknown(_)
  expect inside("A = 2", "p < A", later: each("A = 3", "del A")) is :unknown(_)
  expect inside("pass", "p < A", later: "A = 2").unknowns().map(unknown => unknown.reason)
    == ["the function doesn't set A until later"]
  expect last_condition("def f(p):\n def g():\n  A = 3\n  if p < A: pass\n A = 2") == :under(0, 3.0)
  expect last_condition("A = 1\ndef f(p):\n def g(): return lambda: 1 if p < A else 0\n A = 2")
    is :unknown(_)
  expect last_condition("A = 1\ndef f(p):\n def g():\n  B = A\n  if p < B: pass\n A = 2")
    is :unknown(_)
}

test "a name in a class, a comprehension or another inner function doesn't hide the module's" {
  other = each("class C: A = 2", "[A for A in row]", "def h(A): pass", "h = lambda: (A := 2)")
  expect inside(other, "p < A") == :under(0, 1.0)
}

test "a sensor that an enclosing function changes is interpreted only as a parameter" {
  expect inside("p *= 10", "p < 1") is :unknown(_)
  expect inside("pass", "row['t'] < 1", later: "row['t'] = 0") is :unknown(_)
  expect last_condition("def f():\n row['t'] = 0\n def g():\n  if row['t'] < 1: pass")
    is :unknown(_)
  expect last_condition("def f(row):\n row['t'] = 0\n def g(row):\n  if row['t'] < 1: pass")
    == :under(1, 1.0)
}

test "a sensor may be changed by the constructor of an inner class" {
  source = "def f(row):\n class C:\n  def __init__(c, r): r['t'] = 0\n C(row)\n if row['t'] < 1: 0"
  expect last_condition(source) is :unknown(_)
}

test "a class's body sees the function's names, but not its own attributes or a rewritten name" {
  start = "A = __A = 1\ndef f():\n B = 2\n class C:"
  expect last_condition("{start}\n  if p < A + B: pass") == :under(0, 3.0)
  expect last_condition("{start}\n  if p < __A: pass") is :unknown(_)
  expect last_condition("{start}\n  {each("A = 2", "p *= 10")}\n  if p < A: pass") is :unknown(_)
}

// Whether a statement for the high readings leaves, so that the next `if` continues its chain.
fn stops(before: Str, statement: Str) -> Bool {
  chains = read_one("{before}\ndef f(p):\n if p > 9: {statement}\n if p < 1: pass").chains
  chains.any(chain => chain.branches.any(branch => branch.line != chain.line))
}

test "a call of exit stops the script under any name that's imported for it" {
  (before, statement) = each(
    ("import sys", "sys.exit(1)"),
    ("pass", "quit()"),
    ("pass", "import sys; sys.exit()"),
    ("if __name__ == '__main__': import sys", "sys.exit()"),
    ("from sys import *", "exit()"),
    ("from tools import *\nimport sys", "sys.exit()"),
    ("import sys\nsys.exit = print", "quit()"),
  )
  expect stops(before, statement)
}

test "any other call may come back" {
  (before, statement) = each(
    ("import os", "os.exit()"),
    ("import sys", "sys.quit()"),
    ("import sys", "app.sys.exit()"),
    ("import sys", "is_fatal and sys.exit()"),
    ("import sys", "sys.exit() if is_fatal else log()"),
    ("import sys", "sys.exit"),
    ("import tools as sys", "sys.exit()"),
    ("from .sys import exit", "exit()"),
    ("import sys\nfrom tools import *", "sys.exit()"),
    ("if is_strict: from sys import exit as print", "print()"),
    ("import sys\neval(patch)", "sys.exit()"),
  )
  expect not stops(before, statement)
}

test "a class's own exit may come back" {
  source = "def f(p):\n class C:\n  exit = print\n  if p > 9: exit()\n  if p < 1: pass"
  expect read_one(source).chains.size == 2
}

// Converts `{sensor} < 1` after a statement, with that as the only sensor.
fn is_changed_by(statement: Str, sensor: Str) -> Bool {
  source = "def f(row, box):\n {statement}\n if {sensor} < 1: pass"
  Scripts.read(source, ["f"], [sensor], follows: false)[0].chains[0].branches[0].condition
    is :unknown(_)
}

test "a write through loc or at is one to that item, and through iloc or iat to any" {
  (statement, sensor) = each(
    ("row.at['p'] += 1", "row['p']"),
    ("del row.loc['p']", "row['p']"),
    ("row.loc[['p', 't']] = 0", "row['p']"),
    ("row.loc[3, 'p'] = 0", "row['p'][3]"),
    ("row.iat[0] = 0", "row[1]"),
    ("row.loc['a'] = box", "row['a'].p"),
    ("row['a'].loc['p'] = 0", "row['a']['p']"),
    ("row.loc['a']['p'] = 0", "row['a']['p']"),
    ("head = row.iloc[0]; head.p = 0", "row['a'].p"),
    ("box.loc['it'] = row; box['it']['p'] = 0", "row['p']"),
    ("row.at['p'] = 0", "row.loc['p']"),
    ("row['p'] = 0", "row.iloc[0]"),
    ("row.loc = box", "row.loc['p']"),
  )
  expect is_changed_by(statement, sensor)
}

test "an indexer changes nothing else" {
  (statement, sensor) = each(
    ("row.loc[0] = 0", "row[1]"),
    ("box.iloc[0] = row.iloc[0]", "row['p']"),
    ("row.loc = box", "row['p']"),
    ("row.loc.p = 0", "row.p"),
    ("row.loc['last']['p'] = 0", "row['p']"),
    ("out = Result(row.loc['id']); out['p'] = 0", "row['p']"),
  )
  expect not is_changed_by(statement, sensor)
}

test "merely giving a sensor's holder to a call doesn't change it" {
  expect not is_changed_by(each("print(row)", "for step in STEPS: step(row)"), "row['p']")
}

test "whatever changes an attribute changes the item of that name, and the other way round" {
  statement = each(
    "row.p = 0",
    "row['p'] = 0",
    "del row['p']",
    "row[key] = 0",
    "row.iloc[0] = 0",
    "row.update(p=0)",
    "setattr(row, name, 0)",
    "vars(row)['p'] = 0",
    "r = copy(row); r['p'] = 0",
    "for r in [row]: r.p = 0",
    "box.it = row; box['it'].p = 0",
    "r = box; r = r.next; r = row; r['p'] = 0",
  )
  expect is_changed_by(statement, each("row.p", "row['p']", "row.loc['p']"))
}

test "no attribute is a numbered item" {
  expect not is_changed_by("setattr(row, name, 0)", "row[0]")
}

test "an item of something in or around a sensor's holder isn't that holder's attribute" {
  source = each(
    "def count(w): w.counts[kind] += 1\ndef f(well):\n count(well)",
    "def f(wells):\n wells.sort()\n for well in wells: pass",
    "def f(well):\n w = None\n w = well\n w.counts[kind] += 1",
    "def f(queue):\n well = queue.pop(0)",
  )
  chains =
    Scripts.read("{source}\n if well.p < 1: pass", ["f"], ["well.p"], follows: false)[0].chains
  expect chains[0].branches[0].condition == :under(0, 1.0)
}

test "an append or an extend may change every numbered item, and no other" {
  statement = each(
    "row.append(0)",
    "row.extend(box)",
    "deque.append(row, 0)",
    "r = row; r += box",
    "for r in (row, box): r += [0]",
  )
  expect is_changed_by(statement, each("row[0]", "row[7]", "row[0].p", "row.iloc[0]"))
  expect not is_changed_by(statement, each("row['p']", "row.p"))
}

test "adding to something else doesn't move a window" {
  (statement, sensor) = each(
    ("box.append(row)", "row[0]"),
    ("row.append(0)", "row['p'][0]"),
    ("total = sum(row); total += box", "row[0]"),
    ("r = row; r.log.append(0)", "row.window[0]"),
  )
  expect not is_changed_by(statement, sensor)
}

test "a class method changes the class that it's called on, and its heirs" {
  (call, sensor, is_changed) = each(
    ("A.scale()", "B.p", true),
    ("B.scale()", "B.p", true),
    ("B.scale()", "A.p", false),
    ("well.scale()", "A.p", true),
    ("well.scale()", "well.p", true),
    ("A.scale()", "well.p", false),
    ("spare = A.make(); spare.p = 0", "B.p", false),
  )
  classes = "class A:\n @classmethod\n def scale(cls): cls.p *= 10\nclass B(A): pass"
  source = "{classes}\ndef f(well):\n {call}\n if {sensor} < 1: pass"
  chains = Scripts.read(source, ["f"], [sensor], follows: false)[0].chains
  expect (chains[0].branches[0].condition is :unknown(_)) == is_changed
}

test "a helper may be written as a lambda" {
  helper = "to_kpa = lambda r: r.update(t=r['t'] * 10)"
  source = each("{helper}\ndef f(row):", "def f(row):\n {helper}")
  expect last_condition("{source}\n to_kpa(row)\n if row['t'] < 1: pass") is :unknown(_)
  expect last_condition("{source}\n to_kpa(spare)\n if row['t'] < 1: pass") == :under(1, 1.0)
}

test "a helper may import a sensor's holder for itself" {
  start = "from plant import row\ndef to_kpa():\n from plant import"
  end = "def f():\n to_kpa()\n if row['t'] < 1: pass"
  expect last_condition("{start} row\n row['t'] *= 10\n{end}") is :unknown(_)
  expect last_condition("{start} spare as row\n row['t'] *= 10\n{end}") == :under(1, 1.0)
}

test "a helper's inner function that's handed on may be given the local that it hides" {
  helper = "def h(row):\n def scale(row): row['t'] *= 10\n retry(scale, row)"
  expect last_condition("{helper}\ndef f(row):\n h(row)\n if row['t'] < 1: pass") is :unknown(_)
}

test "an inner scope's own variable doesn't change a sensor of that name" {
  other = each(
    "def g(p): p += 1",
    "async def g(): p = 0",
    "def g():\n  global p\n  p = 0",
    "g = lambda p: -p",
    "g = lambda: (p := 0)",
    "[g(p) for p in past]",
    "class C: p = 0",
  )
  expect last_condition("def f(p):\n {other}\n if p < 1: pass") == :under(0, 1.0)
  expect last_condition("def f(p):\n if p < 1: pass\n {other}") == :under(0, 1.0)
  expect inside(other, "p < 1") == :under(0, 1.0)
}

test "a real change from inside one still counts" {
  change =
    each("def g():\n  nonlocal p\n  p = 0", "[(p := x) for x in past]", "def g(x=(p := 0)): pass")
  expect last_condition("def f(p):\n {change}\n if p < 1: pass") is :unknown(_)
}

test "so does one by an inner function that may be given what it hides" {
  change = each(
    "for step in [lambda row: row.update(t=0)]: step(row)",
    "def scale(row): row['t'] *= 10\n retry(scale, row)",
    "class C:\n  def keep(c, r): c.r = r\n  def run(c): c.r['t'] = 0\n x = C(); x.keep(row); x.run()",
    "class C:\n  row = row\n  row['t'] = 0",
  )
  source = "def f({each("row", "")}):\n {change}\n if row['t'] < 1: pass"
  expect last_condition(source) is :unknown(_)
}

test "a global isn't taken for the parameter of the function around it" {
  source =
    "def vent():\n global p\n p = 0\ndef f(p):\n def g():\n  global p\n  vent()\n  if p < 1: 0"
  expect last_condition(source) is :unknown(_)
}

test "a chain on a comprehension's variable isn't one on the sensor that it hides" {
  chain = each("[1 if p < 1 else 0 for p in past]", "[0 for p in past if (1 if p < 1 else 0)]")
  expect last_condition("def f({each("p", "")}):\n if p < 5: return\n {chain}") is :unknown(_)
}

test "an assignment to a table's column changes its rows under either spelling" {
  change = each("table['p'] *= 10", "table.p *= 10", "table[key] *= 10", "table.loc[:, 'p'] = 0")
  sensor = each("row.p", "row['p']")
  source = "def f(table):\n {change}\n for row in table:\n  if {sensor} < 1: pass"
  chains = Scripts.read(source, ["f"], [sensor], follows: false)[0].chains
  expect chains[0].branches[0].condition is :unknown(_)
}

test "one helper may store a sensor's holder in an object, and another change it there" {
  (store, change) = each(
    ("r.it = w", "r.it['t'] = 0"),
    ("r.slots[0] = w", "for each in r.slots: each.t = 0"),
    ("r.slots.append(w)", "for each in r.slots: each.t = 0"),
  )
  (attached, is_changed) = each(("row", true), ("spare", false))
  helpers = "class Rig:\n def attach(r, w): {store}\n def scale(r):\n  {change}"
  calls = "rig.attach({attached}); rig.scale()"
  source = "{helpers}\ndef f(row, spare, rig):\n {calls}\n if row['t'] < 1: pass"
  expect (last_condition(source) is :unknown(_)) == is_changed
}

test "a parameter's annotation runs in the function around it" {
  expect last_condition("def f(p):\n def g(x: (p := 0)): pass\n if p < 1: pass") is :unknown(_)
  expect inside("def h(x: (A := 2)): pass", "p < A") is :unknown(_)
}

test "a lambda may call a comprehension's variable" {
  name = each("step", "exit")
  source = "def f(steps): return [lambda p: {name}() if p < 1 else 0 for {name} in steps]"
  expect Scripts.read(source, ["f"], ["p"], follows: true)[0].chains.size == 1
}
