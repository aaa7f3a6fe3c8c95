// Finding a script's functions, and refusing what can't be read. The other tests of the Python side
// are in reader_tests/.
import ./reader_tests/helpers { converted, read_one }

// --- Functions ---

// Each function that's read, with its line and how many chains it has.
fn outline(source: Str, names: [Text]) -> List<Text> {
  Scripts.read(source, names, ["p"], follows: false)
    .map(function => "{function.line} {function.name} {function.chains.size}")
}

test "the chains of an inner function aren't the function's" {
  inner = each("def g():", "async def g():")
  expect outline("def f(p):\n {inner}\n  if p < 1: pass", ["f"]) == ["2 f.g 1"]
  expect outline("def f(p): return lambda: 1 if p < 1 else 2", ["f"]) == ["1 f.<lambda> 1"]
}

test "inner definitions come in the order that they're written, wherever they are" {
  source = """
    def f(p):
      @check(lambda: 1 if p else 2)
      def g(key=lambda: 1 if p else 2):
        class C:
          def m(self): return 1 if p else 2
        return 1 if p else 2
      return (
        (lambda: 1 if p else 2)
        if run(lambda: 1 if p else 2) else None)
    """
  expect outline(source, ["f"]) == [
    "1 f 1", "2 f.<lambda> 1", "3 f.g 1", "3 f.<lambda> 1", "5 f.g.C.m 1", "8 f.<lambda> 1",
    "9 f.<lambda> 1",
  ]
}

test "a function has no chain to check only if it's named, and has none inside it" {
  source = "def f(p):\n def tidy():\n  def strip(): pass\n def grade():\n  if p: pass"
  expect outline(source, ["f"]) == ["4 f.grade 1"]
  expect outline(source, ["f.tidy"]) == ["2 f.tidy 0"]
  expect outline(source, ["f", "f.tidy"]) == ["2 f.tidy 0", "4 f.grade 1"]
  expect outline(source, [each("tidy", "f.strip", "f.", "f.grade.x")]) fails :no_such_function(_)
}

test "every definition of a name is read, and no other function" {
  source = """
    def f(p): pass
    if is_new:
      async def f(p): pass
    def g(p):
      def f(p): pass
    class Well:
      def f(p): pass
      class Head:
        def f(p): pass
    def f(p): pass
    """
  functions = Scripts.read(source, ["Well.Head.f", "f", "Well.f", "f"], ["p"], follows: false)
  expect functions.map(function => "{function.line} {function.name}")
    == ["9 Well.Head.f", "1 f", "3 f", "10 f", "7 Well.f"]
}

test "a lambda may call a comprehension's variable" {
  name = each("step", "exit")
  source = "def f(steps): return [lambda p: {name}() if p < 1 else 0 for {name} in steps]"
  expect Scripts.read(source, ["f"], ["p"], follows: true)[0].chains.size == 1
}

// --- Lines and encodings ---

test "a method's branches come in order, with their lines" {
  source = """
    class Well:
      def f(p):
        if p<1: pass
        elif p<2:
          pass
        else:
          # why
          pass
    """
  expect read_one(source, "Well.f").chains[0].branches
      .map(branch => "{branch.line} {branch.source}")
    == ["3 p < 1", "4 p < 2", "6 else"]
}

test "an else's line isn't confused with a comment, or with another else" {
  source = """
    def f(p):
      if p < 1: pass
      elif p < 2:
        if a: pass
        else: pass
      # else
      else:
        pass
    """
  expect read_one(source).chains[0].branches.map(branch => branch.line) == [2, 3, 7]
}

test "a script is decoded as it says, and isn't run" {
  source =
    concat(["# coding: latin-1\nraise SystemExit\ndef f(", [0xfe], "):\n if ", [0xfe], ": 0"])
  expect Scripts.read(source, ["f"], ["þ"], follows: false)[0].chains[0].branches[0].condition
    == converted("p")
}

test "an encoding may have its own way to write a line break" {
  source = "# coding: utf-7\ndef f(p):\n if p < 1: pass+AAoACgAK- else: pass"
  expect read_one(source).chains[0].branches.map(branch => branch.line) == [3, 6]
}

test "a comment may have bytes that aren't UTF-8, and a line may end in any way" {
  end = each("\n", "\r\n", "\r")
  comment = concat(["# ", [0xfe], end])
  code = "def f(p):{end} if p < 1: pass{end} else:{end}  pass{end}"
  expect Scripts.read(
    concat([comment, code]),
    ["f"],
    ["p"],
    follows: false,
  )[0].chains[0].branches[1].line == 4
  expect Scripts.read(
    concat([code, comment]),
    ["f"],
    ["p"],
    follows: false,
  )[0].chains[0].branches[1].line == 3
  expect read_one(code).chains[0].branches[1].line == 3
}

// --- Refusals ---

test "bad input is refused" {
  expect read_one("\ndef f(:") fails :not_python("line 2: invalid syntax")
  expect read_one("# coding: rune") fails :not_python("unknown encoding: rune")
  expect read_one("def g(): pass") fails :no_such_function("f")
  expect Scripts.read("", [], ["p + 1"], follows: false) fails :not_a_sensor("p + 1")
  expect Scripts.read("", [], ["r['t']", `r["t"]`], follows: false) fails :repeated_sensor(`r["t"]`)
}

test "a script that's nested too deeply is refused" {
  nots = "not ".repeat(each(900, 9000))
  expect converted("{nots}p") fails :not_python(_)
  expect converted("p < " + "1 + ".repeat(9000) + "1") fails :not_python(_)
}
