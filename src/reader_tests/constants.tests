// Which limits have a known value.
import ../conditions { Condition }
import ./helpers { converted, inside, last_condition, read_one }

// Converts `p < {limit}` in a function that comes after some other code.
fn under_limit(before: Str, limit: Str) -> Condition {
  last_condition("{before}\ndef f(p, given=5):\n if p < {limit}: pass")
}

// --- Numbers and arithmetic ---

test "a limit may be a named constant, or arithmetic on constants" {
  expect under_limit("A = 4\nB: float = A * 2 + 0.5", "B - A") == :under(0, 4.5)
  expect under_limit("A, B = 1, 2\nC = D = -B", "A / C + D") == :under(0, -2.5)
  expect under_limit("", "0.1 + 0.2") == :under(0, 0.30000000000000004)
  expect under_limit("", "10 ** 3") == :under(0, 1000.0)
  expect under_limit("A = 4\ndef g(A): A = 5", "A") == :under(0, 4.0)
  expect under_limit("from m import *\nA = 4", "A") == :under(0, 4.0)
  expect last_condition("A = 1\ndef f(p):\n A = 2\n if p < A: pass") == :under(0, 2.0)
}

test "a limit's arithmetic is Python's" {
  (limit, number) = each(
    ("7 / 2", 3.5),
    ("7 // 2", 3.0),
    ("-7 // 2", -4.0),
    ("7.5 // 2", 3.0),
    ("-7 % 4", 1.0),
    ("2 ** -1", 0.5),
    ("+7 - 2", 5.0),
    ("2 ** 53 + 1 - 2 ** 53", 1.0),  // In floats, this would be 0.
  )
  expect under_limit("", limit) == :under(0, number)
}

test "a limit that isn't a usable number isn't interpreted" {
  limit = each("1 / 0", "float('nan')", "9 ** 9 ** 9 ** 9", "(-1) ** 0.5", "'5'", "None", "1j")
  expect under_limit("", limit) is :unknown(_)
}

test "NaN isn't compared, even with another limit" {
  nan = each("float('nan')", "1e999 - 1e999")
  expect converted("{nan} < 1") is :unknown(_)
}

test "a limit is never worked out by running it" {
  long_sum = "1 + ".repeat(900) + "1"
  limit = each("len('abc')", "max(1, 2)", "1 << 2", "__import__('sys').exit()", long_sum)
  expect under_limit("A = {limit}", "A") is :unknown(_)
}

// --- Infinity ---

test "a limit may be infinite" {
  infinity = each("float('inf')", "math.inf", "inf", "1e999")
  expect under_limit("import math\nfrom math import inf", infinity) == :under(0, F64.infinity())
}

test "infinity is known under another name, and after an `import *`" {
  (before, limit) = each(
    ("import math as m", "m.inf"),
    ("from math import inf as most", "most"),
    ("import math\nfrom site_limits import *", "math.inf"),
    ("from site_limits import *", "float('inf')"),
  )
  expect under_limit(before, limit) == :under(0, F64.infinity())
}

test "nothing else is taken for infinity" {
  (before, limit) = each(
    ("import math", "math.pi"),
    ("from math import pi", "pi"),
    ("from math import pi", "inf"),
    ("import site_limits", "site_limits.inf"),
    ("import site_limits as math", "math.inf"),
    ("from site_limits import inf", "inf"),
    ("from .math import inf", "inf"),
  )
  expect under_limit(before, limit) is :unknown(_)
}

// --- Names ---

test "a name in a class or another function doesn't unfix a constant" {
  other = each("class C: A = 2", "def g(): A = 2", "async def g(): A = 2")
  expect under_limit("A = 1\n{other}", "A") == :under(0, 1.0)
}

test "a name that may have another value isn't a constant" {
  before = each(
    "A = 1\nA = 2",
    "A = 1\nA += 1",
    "if x: A = 1",
    "A = 1\nif x: A = 2",
    "A = 1\ndef tune():\n global A\n A = 2",
    "A = 1\nfrom site_limits import *",
    "A = 1\ntry: from site_limits import *\nexcept ImportError: pass",
    "from site_limits import A",
    "A, *B = *x, 1",
    "*B, A = 1, 2, 3",
    "A = 1\ndef g(x=(A := 2)): pass",
    "A = read_limit()",
  )
  expect under_limit(before, "A") is :unknown(_)
  expect under_limit("given = 1", "given") is :unknown(_)
  expect under_limit("def float(x): return 1", "float('inf')") is :unknown(_)
}

test "nor is a name that the script may set without naming it" {
  before = each(
    "A = 1\nglobals().update(json.load(site_file))",
    "names = globals()\nA = 1\nnames['A'] = 2",
    "A = 1\nexec(open('site.cfg').read())",
    "A = 1\nsetattr(sys.modules[__name__], name, 2)",
    "def tune(name, limit): globals()[name] = limit\nA = 1",
  )
  expect under_limit(before, "A") is :unknown(_)
}

test "nor is a local before it's set, or a name that a class rewrites" {
  expect last_condition("A = 1\ndef f(p):\n if p < A: pass\n A = 2") is :unknown(_)
  method = read_one("__A = 1\nclass W:\n def f(p):\n  if p < __A: pass", "W.f")
  expect method.chains[0].branches[0].condition is :unknown(_)
}

// --- Inner functions and classes ---

test "an enclosing function's limit counts only if it would where the inner one is defined" {
  expect inside("A = 2", "p < A") == :under(0, 2.0)
  expect inside("import math", "p < math.inf") == :under(0, F64.infinity())
  expect inside("float = int", "p < float('1')") is :unknown(_)
  expect inside("A = 2", "p < A", later: each("A = 3", "del A")) is :unknown(_)
  expect inside("pass", "p < A", later: "A = 2").unknowns().map(unknown => unknown.reason)
    == ["the function doesn't set A until later"]
  expect last_condition("def f(p):\n def g():\n  A = 3\n  if p < A: pass\n A = 2") == :under(0, 3.0)
  expect last_condition("A = 1\ndef f(p):\n def g(): return lambda: 1 if p < A else 0\n A = 2")
    is :unknown(_)
  expect last_condition("A = 1\ndef f(p):\n def g():\n  B = A\n  if p < B: pass\n A = 2")
    is :unknown(_)
}

test "a name in a class, a comprehension or another inner function doesn't hide the module's" {
  other = each("class C: A = 2", "[A for A in row]", "def h(A): pass", "h = lambda: (A := 2)")
  expect inside(other, "p < A") == :under(0, 1.0)
}

test "a class's body sees the function's names, but not its own attributes or a rewritten name" {
  start = "A = __A = 1\ndef f():\n B = 2\n class C:"
  expect last_condition("{start}\n  if p < A + B: pass") == :under(0, 3.0)
  expect last_condition("{start}\n  if p < __A: pass") is :unknown(_)
  expect last_condition("{start}\n  {each("A = 2", "p *= 10")}\n  if p < A: pass") is :unknown(_)
}
