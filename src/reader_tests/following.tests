// With --follow, where a function drops its readings.
import ./helpers { followed }

// What's said to be dropped by a function with this body. A chain on line 2 makes sure that it's
// followed.
fn dropped_by(body: Str) -> List<Text> {
  indented = body.lines().map(line => " {line}\n").join("")
  report = followed("async def f(p, given=None):\n if p < 0: return 0\n{indented}")
  expect report.lines.any(line => line.starts_with("w.py:1: f: "))
  report.lines.filter(line => line.contains("dropped at")).map(line => copy line.trim())
}

test "a function is followed if it has a chain, returns a value and doesn't yield" {
  (body, is_followed) = each(
    ("if p < 40: return 1", true),
    ("if p < 40: return 1\n def g(): yield", true),
    ("if p < 40: return None", false),
    ("if p < 40: return\n def g(): return 1", false),
    ("if p < 40: return 1\n yield", false),
    ("if p < 40: return (yield from g())", false),
    ("def g():\n  if p < 40: pass\n return g", false),
  )
  expect followed("def f(p):\n {body}").lines.has("w.py:1: f: drops readings") == is_followed
}

test "places come in written order, with the end last and the sure readings first" {
  expect dropped_by("""
    if p > 90 or (p > 80 and is_open()): return
    if p < 10: return None
    if p < 20: return 1 if p < 15 else None
    if p < 30: raise Low
    if p < 40: exit()
    if p < 50: return lookup(p)
    """)
    == [
      "dropped at line 3: 90 < p <= 100",
      "possibly dropped at line 3: 80 < p <= 90",
      "dropped at line 4: 0 <= p < 10",
      "dropped at line 5: 15 <= p < 20",
      "dropped at the end: 50 <= p <= 80",
      "possibly dropped at the end: 80 < p <= 90",
    ]
}

test "an exit is an answer inside an expression too" {
  statement = each("p < 40 or exit()", "kind = None if p < 40 else exit()")
  expect dropped_by(statement) == ["dropped at the end: 0 <= p < 40"]
}

// --- Loops ---

test "a loop may run any number of laps, and only a break skips its else" {
  start = each("for _ in tries:", "async for _ in tries:", "while more():", "while 0:")
  expect dropped_by("{start}\n if p < 40: return 1")
    == ["dropped at the end: 40 <= p <= 100", "possibly dropped at the end: 0 <= p < 40"]
  expect dropped_by("{start}\n if p < 40: break\n if p < 60: continue\n return\nelse: return 1")
    == ["possibly dropped at line 6: 60 <= p <= 100", "possibly dropped at the end: 0 <= p < 40"]
}

test "a while True or a while 1 ends only by a break, and never runs its else" {
  start = each("while True:", "while 1:")
  expect dropped_by("{start}\n if p < 40: return 1").is_empty()
  expect dropped_by("{start} pass\nelse: return").is_empty()
  expect dropped_by("{start}\n for _ in tries: break").is_empty()
  expect dropped_by("{start}\n if p < 40: break\n if p < 60: return\nelse: return 1")
    == ["dropped at line 5: 40 <= p < 60", "dropped at the end: 0 <= p < 40"]
}

test "a while True has at least one lap, and may be left for a handler" {
  expect dropped_by("while True:\n kind = read()\n if is_open(): break\nreturn kind").is_empty()
  expect dropped_by("try:\n while True: read()\nexcept Low: pass")
    == ["dropped at the end: 0 <= p <= 100"]
}

test "a sensor that a loop sets may have had other readings in earlier laps" {
  start = each(
    "for p in pressures:\n  pass",
    "while p := read():\n  pass",
    "for row in rows:\n  p = row.p",
  )
  (first, second) = each(("1", "None"), ("None", "1"))
  report = followed("""
    def f():
     kind = {first}
     {start}
      if p < 40: kind = {second}
      else: return kind
     return 0
    """)
  expect not report.is_clean
    and report.lines.last() == "  possibly dropped at line 6: 40 <= p <= 100"
}

test "a reading isn't sure to be dropped if an earlier lap's may have given it a value" {
  source = "def f():\n kind = None\n for p in pressures:\n  if p < 40: kind = 1\n return kind"
  expect followed(source).lines.last_items(2)
    == ["w.py:1: f: may drop readings", "  possibly dropped at line 5: 0 <= p <= 100"]
}

// --- `match`, `with` and `try` ---

test "any case of a match may be taken, or none" {
  expect dropped_by("match p:\n case 1: return\n case 2: return 2")
    == ["possibly dropped at line 4: 0 <= p <= 100", "possibly dropped at the end: 0 <= p <= 100"]
}

test "a with may swallow a raise or an exit, and is otherwise plain code" {
  way_out = each("raise Low", "exit()", "class Inner: raise Low")
  expect dropped_by("with lock:\n if p < 40:\n  {way_out}\n if p < 60: return read()")
    == ["dropped at the end: 60 <= p <= 100", "possibly dropped at the end: 0 <= p < 40"]
}

test "a with on a call named suppress is a try whose handler does nothing" {
  items = each(
    "suppress(Low)",
    "contextlib.suppress(Low, High) as quiet",
    "lock, suppress(Low)",
    "suppress(Low), suppress(High), lock",
  )
  body = each("return read()", "raise Low", "\n while True: return 1")
  expect dropped_by("if p < 40: return 1\nwith {items}: {body}")
    == ["possibly dropped at the end: 40 <= p <= 100"]
}

test "a drop inside a suppress isn't sure, since the code after it may answer" {
  expect dropped_by("with suppress(Low):\n read()\n return\nreturn 1")
    == ["possibly dropped at line 5: 0 <= p <= 100"]
}

test "a suppress covers the items after it, but not those before it" {
  expect dropped_by("with suppress(Low), read() as kind: pass\nreturn kind")
    == ["possibly dropped at line 4: 0 <= p <= 100"]
  expect dropped_by("with read() as kind, suppress(Low): pass\nreturn kind").is_empty()
}

test "no other with swallows an error that isn't written out" {
  item = each("suppress", "suppressed(Low)", "suppress.all(Low)", "log(suppress(Low))")
  expect dropped_by("with {item}: return read()").is_empty()
}

test "a handler may be entered from its try's body, but not from its else" {
  expect dropped_by("try: return None\nexcept Low: return 1")
    == ["possibly dropped at line 3: 0 <= p <= 100"]
  expect dropped_by("try: read()\nexcept Low: return 1\nelse: raise Low").is_empty()
}

test "only a bare except is sure to catch a raise" {
  expect dropped_by("try: raise Low\nexcept: pass") == ["dropped at the end: 0 <= p <= 100"]
  expect dropped_by("try: raise Low\nexcept High: pass")
    == ["possibly dropped at the end: 0 <= p <= 100"]
}

test "a finally has the last word only if it leaves" {
  body = "try:\n if p < 40: return\n if p < 60: raise Low\n return 1\nfinally:"
  expect dropped_by("{body} close()") == ["dropped at line 4: 0 <= p < 40"]
  expect dropped_by("{body} return 2").is_empty()
  expect dropped_by("{body}\n if p > 20: return")
    == ["dropped at line 4: 0 <= p <= 20", "dropped at line 8: 20 < p <= 100"]
}

// --- Variables ---

const low_is_dropped: List<Text> = ["dropped at line 9: 0 <= p < 40"]

// What's dropped by some code and then `return kind`, which is on line 9.
fn dropped_after(code: Str) -> List<Text> {
  dropped_by(code + "\n".repeat(7 - code.lines().size) + "return kind")
}

test "a variable is dropped if it's unset, or was last set to None" {
  code = each(
    "if p >= 40: kind = 1",
    "kind: str\nif p >= 40: kind: str = 'open'",
    "kind = 1\nif p < 40: kind = None",
    "kind = 1\nif p < 40: del kind",
    "kind = 1\nif p < 40: other = kind = None",
    "kind = None if p < 40 else 1",
    "kind = (None if p < 20 else None) if p < 40 else read()",
    "kind = None\nif p >= 40: kind = 0\nclass Inner: kind = 1",
    "kind = None\nif p >= 40: kind = 0\ndef inner(): kind = 1\n[kind for kind in 'a']",
  )
  expect dropped_after(code) == low_is_dropped
}

test "a None is followed through other variables, and through tuples" {
  code = each(
    "first = None if p < 40 else 1\nsecond = first\nfirst = 1\nkind = second",
    "kind, other = 1, (None if p < 40 else 1)\nother, kind = kind, other",
    "other, [kind, _] = (1, (None, 2)) if p < 40 else (None, (1, None))",
    "*others, kind = 1, 2, None if p < 40 else 3",
    "kind, other = None if p < 40 else 3, *more",
    "if p < 40: kind, kind = 1, None\nelse: kind, kind = None, 1",
  )
  expect dropped_after(code) == low_is_dropped
}

test "any other binding gives a variable a value" {
  binding = each(
    "kind, other = pair",
    "*kind, other = None, None",
    "kind = None, None",
    "import kind",
    "def kind(): pass",
    "class kind: pass",
    "with lock as kind: pass",
  )
  expect dropped_after("kind = None\nif p >= 40:\n {binding}") == low_is_dropped
}

test "a += gives no value to a variable that has none, so it can't hide a gap" {
  expect dropped_after("if p >= 40: kind = 'open'\nkind += '!'") == low_is_dropped
}

test "a parameter and a global are answers, until a parameter is set to None" {
  expect dropped_by("return given").is_empty()
  expect dropped_after("global kind\nkind = None").is_empty()
  expect dropped_by("if p < 40: given = None\nreturn given") == ["dropped at line 4: 0 <= p < 40"]
}

test "a loop, a case or a handler may or may not set a variable" {
  code = each(
    "for kind in kinds: pass",
    "match given:\n case [kind] if is_open(): return 1",
    "kind = 1\ntry:\n kind = None\n kind = read()\nexcept Low: pass",
    "kind = 1\ntry: read()\nexcept Low as kind: pass",
    "kind = second = 1\nwhile more():\n kind = second\n second = None",
  )
  expect dropped_after(code) == ["possibly dropped at line 9: 0 <= p <= 100"]
}

test "a finally can't change a variable that's been returned, but may find one unset" {
  expect dropped_by(
    "kind = None if p < 40 else 1\ntry: return kind\nfinally: kind = 1 if p < 40 else None"
  ) == ["dropped at line 4: 0 <= p < 40"]
  expect dropped_by("try: kind = read()\nfinally: return kind")
    == ["possibly dropped at line 4: 0 <= p <= 100"]
}

test "a := sets a variable wherever it's sure to run" {
  code = each(
    "if p >= 40 and (kind := read()): pass",
    "if not (p < 40 or (kind := read()) > 0): pass",
    "log(kind := None if p < 40 else 1)",
    "log(0 if p < 40 else (kind := 1))",
    "kind = (other := None if p < 40 else 1)",
    "while (kind := None if p < 40 else 1): pass",
    "with lock(kind := None if p < 40 else 1): pass",
    "def inner(given=(kind := None if p < 40 else 1)): pass",
    "if p >= 40: kind = 1\nassert given, (kind := 1)\nlambda: (kind := 1)",
  )
  expect dropped_after(code) == low_is_dropped
}

test "a := may be skipped" {
  code = each("given or (kind := 1)", "0 < given < (kind := 1)")
  expect dropped_after(code) == ["possibly dropped at line 9: 0 <= p <= 100"]
}

test "an inner definition or a comprehension may set a variable at any time" {
  code = each(
    "kind = None\ndef grade():\n nonlocal kind\n kind = 1",
    "kind = 1\ndef reset():\n nonlocal kind\n kind, other = None if given else 1, 2",
    "kind = 1\ndef reset():\n nonlocal kind\n other = None\n kind = other",
    "kind = 1\nclass Inner:\n def reset(self):\n  nonlocal kind\n  del kind",
    "[(kind := 1) for _ in rows]",
    "resets = ((kind := None) for _ in rows)\nkind = 1",
  )
  expect dropped_after(code) == ["possibly dropped at line 9: 0 <= p <= 100"]
}

test "an inner function that only gives a variable values, or only reads it, can't drop it" {
  change = each("kind += 1", "kind = given", "kind = (None, other)", "log(kind)")
  expect dropped_after("kind = 0\ndef count():\n nonlocal kind\n other = None\n {change}")
    .is_empty()
}
