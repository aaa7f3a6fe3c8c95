import ./levels { level_of }
import ./scripts { Scripts }
import ./sensors { parse_sensor }

// Reports on the function f, whose sensors p and t range from 0 to 100.
fn report_on(source: Str) -> Report {
  var report = Report.new("w.py", [parse_sensor("p=0..100"), parse_sensor("t=0..100")])
  for function in Scripts.read(source, ["f"], ["p", "t"], follows: false) {
    report.add_function(function)
  }

  report
}

fn Report.text(self) -> Text { @lines.join("\n") }

test "a printed number reads back as the same reading" (level: Level) {
  number = number_at(level)
  if number.is_finite() { expect number_text(level).to_float() == number }
}

test "a large number isn't printed as an int" {
  expect number_text(level_of(1.2345678901234567e19)) == "12345678901234567e3"

  // Just past 2^54, the fewest digits of a float are already those of a different int.
  expect number_text(level_of(18014398509481992.0)) == "1801439850948199e1"
  expect number_text(level_of(-18014398509481992.0)) == "-1801439850948199e1"
}

test "gaps show which limits they include" {
  expect report_on("""
    def f(p, t):
      if p < 40: pass
      elif p > 40 and t <= 20.5: pass
      elif p > 40 and t >= 21: pass
    """)
      .text()
    == """
      w.py:2: f: has gaps
        gap: p == 40
          sample: p=40, t=50
        gap: 40 < p <= 100 and 20.5 < t < 21
          sample: p=70, t=20.7
      """
}

test "an unknown condition is named, with the readings that rest on it" {
  expect report_on("""
    def f(p, t):
      if p < 40: pass
      elif p > 60 and is_open(): pass
    """)
      .text()
    == """
      w.py:2: f: has gaps
        can't interpret line 3: is_open()
          is_open() is neither a sensor with a range nor a constant
        gap: 40 <= p <= 60
          sample: p=50, t=50
        possible gap: 60 < p <= 100
      """
}

test "an else doesn't make up for an unknown condition" {
  report = report_on("def f(p):\n if g(p): pass\n else: pass")
  expect report.lines[0] == "w.py:2: f: undecided" and not report.is_clean
}

test "a function with no chain isn't passed" {
  report = report_on("def f(p): return g(p)")
  expect report.text() == "w.py:1: f: no chain to check" and not report.is_clean
}

test "a nested chain is checked on the readings that get to it" {
  expect report_on("""
    def f(p, t):
      if p < 40:
        pass
      elif p < 80:
        if p >= 40 and t < 50: pass
        elif p < 70: pass
      elif p < 60:
        if t < 1: pass
      else:
        pass
    """)
      .text()
    == """
      w.py:2: f: complete
        unreachable line 7: p < 60
          line 2 takes 0 <= p < 40
          line 4 takes 40 <= p < 60
      w.py:5: f: has gaps
        gap: 70 <= p < 80 and 50 <= t <= 100
          sample: p=75, t=70
      w.py:8: f: never reached
      """
}

test "readings that have left don't count against a later chain" {
  expect report_on("""
    def f(p, t):
      if p < 10: log(p)
      elif p < 20: return
      else:
        if t > 90: raise TooHot
        else: log(t)
      if p < 10: pass
      elif p >= 20 and t <= 90: pass
    """)
      .text()
    == """
      w.py:2: f: complete
      w.py:7: f: complete
      """
}

test "chains are found in loops and handlers, and then in inner functions" {
  report = report_on("""
    def f(rows):
      def inner(t):
        if t >= 0: pass
      for p, _ in rows:
        try:
          if p < 50: break
          else: pass
        except E:
          if p < 50: pass
          else: pass
    """)
  expect report.lines == ["w.py:6: f: complete", "w.py:9: f: complete", "w.py:3: f.inner: complete"]
  expect report.is_clean
}

// The lines that say where each chain is, and its verdict.
fn Report.headings(self) -> List<Text> { @lines.filter(line => not line.starts_with(" ")) }

test "chains are found in every block of a loop or a try" {
  loop_start = each("for row in rows:", "async for row in rows:", "while more():")
  handler = each("except", "except*")
  report = report_on("""
    async def f(p):
      {loop_start}
        if p < 1: pass
      else:
        if p < 2: pass
      try:
        if p < 3: pass
      {handler} A:
        if p < 4: pass
      {handler} B:
        if p < 5: pass
      else:
        if p < 6: pass
      finally:
        if p < 7: pass
    """)
  expect report.headings() == [3, 5, 7, 9, 11, 13, 15].map(line => "w.py:{line}: f: has gaps")
}

test "readings that leave a try, a with or a loop still get to a later chain" {
  (opening, way_out, closing) = each(
    ("try:", "raise Low", "except Low: pass"),
    ("try:", "return read()", "except OSError: pass"),
    ("with suppress(Low):", "raise Low", "pass"),
    ("for row in rows:", "break", "pass"),
    ("for row in rows:", "continue", "pass"),
    ("for row in rows:", "return", "pass"),  // There may be no rows.
    ("while True:", "break", "pass"),
  )
  body = each(way_out, "if p < 40: {way_out}")
  report = report_on("""
    def f(p):
      {opening}
        {body}
      {closing}
      if p < 10: pass
      elif p >= 40: pass
    """)
  expect report.lines.last_items(3)
    == ["w.py:5: f: has gaps", "  gap: 10 <= p < 40", "    sample: p=20, t=50"]
}

test "readings that leave a block get to its handler, its else or its finally" {
  (opening, way_out, closing) = each(
    ("try:", "raise Low", "except Low:"),
    ("try:", "return", "finally:"),
    ("for row in rows:", "continue", "else:"),
  )
  report = report_on("""
    def f(p):
      {opening}
        if p < 40: {way_out}
      {closing}
        if p < 10: pass
        elif p >= 40: pass
    """)
  expect report.lines.last_items(3)
    == ["w.py:5: f: has gaps", "  gap: 10 <= p < 40", "    sample: p=20, t=50"]
}

test "readings that leave a block don't get to the rest of it" {
  way_out = each("return", "raise Low", "break", "continue")
  report = report_on("""
    def f(p):
      for row in rows:
        if p < 40: {way_out}
        log(p)
        if p >= 40: pass
        {way_out}
        if p >= 40: pass
    """)
  expect report.headings()[1..] == ["w.py:5: f: complete", "w.py:7: f: never reached"]
}

test "ifs that return make one chain, and a last return of a value is its else" {
  ifs = "def f(p):\n if p < 40: return 1\n if p > 60: raise E\n "
  expect report_on("{ifs}return 2").text() == "w.py:2: f: complete"
  expect report_on(ifs + each("return", "return None", "raise E", "log(p)")).text() == """
    w.py:2: f: has gaps
      gap: 40 <= p <= 60
        sample: p=50, t=50
    """
}

test "an if that carries on can't hide a gap in the next one" {
  expect report_on("""
    def f(p):
      if p > 60: warn()
      if p <= 60: return 1
    """)
      .text()
    == """
      w.py:2: f: has gaps
        gap: 0 <= p <= 60
          sample: p=30, t=50
      w.py:3: f: has gaps
        gap: 60 < p <= 100
          sample: p=80, t=50
      """
}

test "a conditional expression is a chain" {
  statement = each("return", "kind =")
  report = report_on("def f(p):\n {statement} 1 if p > 5 else 2 if p > 9 else 3")
  expect report.lines[..2] == ["w.py:2: f: complete", "  unreachable line 2: p > 9"]
  expect not report.is_clean
}

test "a conditional expression is a chain inside a larger expression too" {
  choice = "1 if p > 5 else 2 if p > 9 else 3"
  statement = each("return Well(kind={choice})", "return ({choice}), p", "kinds.append({choice})")
  report = report_on("def f(p, t):\n if t < 5: pass\n else: {statement}")
  expect report.lines.has("  unreachable line 3: p > 9") and not report.is_clean
}

test "a match statement is never passed over" {
  expect report_on("""
    def f(p):
      match p:
        case x if x < 5: return 1
    """)
      .text()
    == """
      w.py:2: f: undecided
        can't interpret line 3: x
          it's a case of a match statement
        possible gap: 0 <= p <= 100 and 0 <= t <= 100
      """
}

test "each unreachable branch comes with the reason" {
  expect report_on("""
    def f(p, t):
      if p > 50: return 1
      if p > 80 and t <= 5: return 2
      if p < 0: return 3
      if p <= 50: return 4
      return 5
    """)
      .text()
    == """
      w.py:2: f: complete
        unreachable line 3: p > 80 and t <= 5
          line 2 takes 80 < p <= 100 and 0 <= t <= 5
        unreachable line 4: p < 0
          no reading that gets to the chain satisfies it
        unreachable line 6: return 5
          the earlier branches take every reading
      """
}

test "a chain in an inner class's body or a lambda's default runs in the function, so it's its own" {
  choice = "1 if p > 5 else 2 if p > 9 else 3"
  statement = each("class Well: kind = {choice}", "grade = lambda kind={choice}: kind")
  report = report_on("def f(p, t):\n if t < 5: pass\n else: pass\n {statement}")
  expect report.headings() == ["w.py:2: f: complete", "w.py:4: f: complete"]
  expect report.lines.has("  unreachable line 4: p > 9") and not report.is_clean
}

test "an assert and a while's test keep no readings out" {
  start = each("assert p < 40\n ", "while p < 40:\n  ")
  expect report_on("def f(p):\n {start}if p < 40: pass").lines[..2]
    == ["w.py:3: f: has gaps", "  gap: 40 <= p <= 100"]
}

// Reports on the function f with --follow. Its one sensor, p, ranges from 0 to 100.
fn followed(source: Str) -> Report {
  var report = Report.new("w.py", [parse_sensor("p=0..100")])
  for function in Scripts.read(source, ["f"], ["p"], follows: true) {
    report.add_function(function)
  }

  report
}

// What's said to be dropped by a function with this body. A chain on line 2 makes sure that it's
// followed.
fn dropped_by(body: Str) -> List<Text> {
  indented = body.lines().map(line => " {line}\n").join("")
  report = followed("async def f(p, given=None):\n if p < 0: return 0\n{indented}")
  expect report.lines.any(line => line.starts_with("w.py:1: f: "))
  report.lines.filter(line => line.contains("dropped at")).map(line => copy line.trim())
}

test "a function is followed if it has a chain, returns a value and doesn't yield" {
  (body, is_followed) = each(
    ("if p < 40: return 1", true),
    ("if p < 40: return 1\n def g(): yield", true),
    ("if p < 40: return None", false),
    ("if p < 40: return\n def g(): return 1", false),
    ("if p < 40: return 1\n yield", false),
    ("if p < 40: return (yield from g())", false),
    ("def g():\n  if p < 40: pass\n return g", false),
  )
  expect followed("def f(p):\n {body}").lines.has("w.py:1: f: drops readings") == is_followed
}

test "places come in written order, with the end last and the sure readings first" {
  expect dropped_by("""
    if p > 90 or (p > 80 and is_open()): return
    if p < 10: return None
    if p < 20: return 1 if p < 15 else None
    if p < 30: raise Low
    if p < 40: exit()
    if p < 50: return lookup(p)
    """)
    == [
      "dropped at line 3: 90 < p <= 100",
      "possibly dropped at line 3: 80 < p <= 90",
      "dropped at line 4: 0 <= p < 10",
      "dropped at line 5: 15 <= p < 20",
      "dropped at the end: 50 <= p <= 80",
      "possibly dropped at the end: 80 < p <= 90",
    ]
}

test "a possible drop is a finding, even if every chain is complete" {
  report = followed("def f(p):\n for _ in tries:\n  return 1 if p < 40 else 2")
  expect not report.is_clean and report.text() == """
    w.py:3: f: complete
    w.py:1: f: may drop readings
      possibly dropped at the end: 0 <= p <= 100
    """
}

test "a loop may run any number of laps, and only a break skips its else" {
  start = each("for _ in tries:", "async for _ in tries:", "while more():", "while 0:")
  expect dropped_by("{start}\n if p < 40: return 1")
    == ["dropped at the end: 40 <= p <= 100", "possibly dropped at the end: 0 <= p < 40"]
  expect dropped_by("{start}\n if p < 40: break\n if p < 60: continue\n return\nelse: return 1")
    == ["possibly dropped at line 6: 60 <= p <= 100", "possibly dropped at the end: 0 <= p < 40"]
}

test "a while True or a while 1 ends only by a break, and never runs its else" {
  start = each("while True:", "while 1:")
  expect dropped_by("{start}\n if p < 40: return 1").is_empty()
  expect dropped_by("{start} pass\nelse: return").is_empty()
  expect dropped_by("{start}\n for _ in tries: break").is_empty()
  expect dropped_by("{start}\n if p < 40: break\n if p < 60: return\nelse: return 1")
    == ["dropped at line 5: 40 <= p < 60", "dropped at the end: 0 <= p < 40"]
}

test "a while True has at least one lap, and may be left for a handler" {
  expect dropped_by("while True:\n kind = read()\n if is_open(): break\nreturn kind").is_empty()
  expect dropped_by("try:\n while True: read()\nexcept Low: pass")
    == ["dropped at the end: 0 <= p <= 100"]
}

test "any case of a match may be taken, or none" {
  expect dropped_by("match p:\n case 1: return\n case 2: return 2")
    == ["possibly dropped at line 4: 0 <= p <= 100", "possibly dropped at the end: 0 <= p <= 100"]
}

test "a with may swallow a raise or an exit, and is otherwise plain code" {
  way_out = each("raise Low", "exit()", "class Inner: raise Low")
  expect dropped_by("with lock:\n if p < 40:\n  {way_out}\n if p < 60: return read()")
    == ["dropped at the end: 60 <= p <= 100", "possibly dropped at the end: 0 <= p < 40"]
}

test "a with on a call named suppress is a try whose handler does nothing" {
  items = each(
    "suppress(Low)",
    "contextlib.suppress(Low, High) as quiet",
    "lock, suppress(Low)",
    "suppress(Low), suppress(High), lock",
  )
  body = each("return read()", "raise Low", "\n while True: return 1")
  expect dropped_by("if p < 40: return 1\nwith {items}: {body}")
    == ["possibly dropped at the end: 40 <= p <= 100"]
}

test "a drop inside a suppress isn't sure, since the code after it may answer" {
  expect dropped_by("with suppress(Low):\n read()\n return\nreturn 1")
    == ["possibly dropped at line 5: 0 <= p <= 100"]
}

test "a suppress covers the items after it, but not those before it" {
  expect dropped_by("with suppress(Low), read() as kind: pass\nreturn kind")
    == ["possibly dropped at line 4: 0 <= p <= 100"]
  expect dropped_by("with read() as kind, suppress(Low): pass\nreturn kind").is_empty()
}

test "no other with swallows an error that isn't written out" {
  item = each("suppress", "suppressed(Low)", "suppress.all(Low)", "log(suppress(Low))")
  expect dropped_by("with {item}: return read()").is_empty()
}

test "a handler may be entered from its try's body, but not from its else" {
  expect dropped_by("try: return None\nexcept Low: return 1")
    == ["possibly dropped at line 3: 0 <= p <= 100"]
  expect dropped_by("try: read()\nexcept Low: return 1\nelse: raise Low").is_empty()
}

test "only a bare except is sure to catch a raise" {
  expect dropped_by("try: raise Low\nexcept: pass") == ["dropped at the end: 0 <= p <= 100"]
  expect dropped_by("try: raise Low\nexcept High: pass")
    == ["possibly dropped at the end: 0 <= p <= 100"]
}

test "a finally has the last word only if it leaves" {
  body = "try:\n if p < 40: return\n if p < 60: raise Low\n return 1\nfinally:"
  expect dropped_by("{body} close()") == ["dropped at line 4: 0 <= p < 40"]
  expect dropped_by("{body} return 2").is_empty()
  expect dropped_by("{body}\n if p > 20: return")
    == ["dropped at line 4: 0 <= p <= 20", "dropped at line 8: 20 < p <= 100"]
}

const low_is_dropped: List<Text> = ["dropped at line 9: 0 <= p < 40"]

// The same for some code and then `return kind`, which is on line 9.
fn dropped_after(code: Str) -> List<Text> {
  dropped_by(code + "\n".repeat(7 - code.lines().size) + "return kind")
}

test "a variable is dropped if it's unset, or was last set to None" {
  code = each(
    "if p >= 40: kind = 1",
    "kind: str\nif p >= 40: kind: str = 'open'",
    "kind = 1\nif p < 40: kind = None",
    "kind = 1\nif p < 40: del kind",
    "kind = 1\nif p < 40: other = kind = None",
    "kind = None if p < 40 else 1",
    "kind = (None if p < 20 else None) if p < 40 else read()",
    "kind = None\nif p >= 40: kind = 0\nclass Inner: kind = 1",
    "kind = None\nif p >= 40: kind = 0\ndef inner(): kind = 1\n[kind for kind in 'a']",
  )
  expect dropped_after(code) == low_is_dropped
}

test "a None is followed through other variables, and through tuples" {
  code = each(
    "first = None if p < 40 else 1\nsecond = first\nfirst = 1\nkind = second",
    "kind, other = 1, (None if p < 40 else 1)\nother, kind = kind, other",
    "other, [kind, _] = (1, (None, 2)) if p < 40 else (None, (1, None))",
    "*others, kind = 1, 2, None if p < 40 else 3",
    "kind, other = None if p < 40 else 3, *more",
    "if p < 40: kind, kind = 1, None\nelse: kind, kind = None, 1",
  )
  expect dropped_after(code) == low_is_dropped
}

test "any other binding gives a variable a value" {
  binding = each(
    "kind, other = pair",
    "*kind, other = None, None",
    "kind = None, None",
    "import kind",
    "def kind(): pass",
    "class kind: pass",
    "with lock as kind: pass",
  )
  expect dropped_after("kind = None\nif p >= 40:\n {binding}") == low_is_dropped
}

test "a += gives no value to a variable that has none, so it can't hide a gap" {
  expect dropped_after("if p >= 40: kind = 'open'\nkind += '!'") == low_is_dropped
}

test "a parameter and a global are answers, until a parameter is set to None" {
  expect dropped_by("return given").is_empty()
  expect dropped_after("global kind\nkind = None").is_empty()
  expect dropped_by("if p < 40: given = None\nreturn given") == ["dropped at line 4: 0 <= p < 40"]
}

test "a loop, a case or a handler may or may not set a variable" {
  code = each(
    "for kind in kinds: pass",
    "match given:\n case [kind] if is_open(): return 1",
    "kind = 1\ntry:\n kind = None\n kind = read()\nexcept Low: pass",
    "kind = 1\ntry: read()\nexcept Low as kind: pass",
    "kind = second = 1\nwhile more():\n kind = second\n second = None",
  )
  expect dropped_after(code) == ["possibly dropped at line 9: 0 <= p <= 100"]
}

test "a finally can't change a variable that's been returned, but may find one unset" {
  expect dropped_by(
    "kind = None if p < 40 else 1\ntry: return kind\nfinally: kind = 1 if p < 40 else None"
  ) == ["dropped at line 4: 0 <= p < 40"]
  expect dropped_by("try: kind = read()\nfinally: return kind")
    == ["possibly dropped at line 4: 0 <= p <= 100"]
}

test "a := sets a variable wherever it's sure to run" {
  code = each(
    "if p >= 40 and (kind := read()): pass",
    "if not (p < 40 or (kind := read()) > 0): pass",
    "log(kind := None if p < 40 else 1)",
    "log(0 if p < 40 else (kind := 1))",
    "kind = (other := None if p < 40 else 1)",
    "while (kind := None if p < 40 else 1): pass",
    "with lock(kind := None if p < 40 else 1): pass",
    "def inner(given=(kind := None if p < 40 else 1)): pass",
    "if p >= 40: kind = 1\nassert given, (kind := 1)\nlambda: (kind := 1)",
  )
  expect dropped_after(code) == low_is_dropped
}

test "a := may be skipped" {
  code = each("given or (kind := 1)", "0 < given < (kind := 1)")
  expect dropped_after(code) == ["possibly dropped at line 9: 0 <= p <= 100"]
}

test "an exit is an answer inside an expression too" {
  statement = each("p < 40 or exit()", "kind = None if p < 40 else exit()")
  expect dropped_by(statement) == ["dropped at the end: 0 <= p < 40"]
}

test "an inner definition or a comprehension may set a variable at any time" {
  code = each(
    "kind = None\ndef grade():\n nonlocal kind\n kind = 1",
    "kind = 1\ndef reset():\n nonlocal kind\n kind, other = None if given else 1, 2",
    "kind = 1\ndef reset():\n nonlocal kind\n other = None\n kind = other",
    "kind = 1\nclass Inner:\n def reset(self):\n  nonlocal kind\n  del kind",
    "[(kind := 1) for _ in rows]",
    "resets = ((kind := None) for _ in rows)\nkind = 1",
  )
  expect dropped_after(code) == ["possibly dropped at line 9: 0 <= p <= 100"]
}

test "an inner function that only gives a variable values, or only reads it, can't drop it" {
  change = each("kind += 1", "kind = given", "kind = (None, other)", "log(kind)")
  expect dropped_after("kind = 0\ndef count():\n nonlocal kind\n other = None\n {change}")
    .is_empty()
}

// The verdict on the first chain of a followed function that has this body.
fn first_verdict(body: Str) -> Text {
  copy followed("def f(p, given):\n {body}").lines[0].cut_last(':').1?.trim()
    else panic("no verdict")
}

test "a chain passes on if each of its branches bears on the answer, at any depth" {
  branch = each(
    "return",
    "raise High",
    "exit()",
    "kind += 1",
    "other, kind = pair",
    "spare: str = 'open'",
    "log(kind := 1)",
    "for _ in tries:\n   if is_open(): return 1",
  )
  chain = "if p < 40: kind = 1\n elif p > 60:\n  {branch}"
  expect first_verdict("{chain}\n return kind if given else spare") == "passes on"
}

test "a chain keeps its gaps if one branch has no bearing on the answer" {
  branch = each(
    "log(p)",
    "given = 1",
    "other = 1",
    "shared = 1",
    "kind: str",
    "kind.name = 1",
    "[kind for kind in kinds]",
    "def inner(): return 1",
  )
  ending = "return kind if is_open() else given if is_shut() else shared if given else (other,)"
  expect first_verdict("global shared\n if p < 40: kind = 1\n elif p > 60:\n  {branch}\n {ending}")
    == "has gaps"
}

test "a lone if passes on only if it assigns nothing" {
  (start, verdict) = each(
    ("if p > 60: warn([well.name for well in wells])", "passes on"),
    ("if p > 60: count += 1", "has gaps"),
    ("if p > 60: given.is_high = True", "has gaps"),
    ("if p > 60:\n  if given: p_max = p", "has gaps"),
    ("class Inner:\n  if p > 60: kind = 1", "has gaps"),
  )
  expect first_verdict("{start}\n kind = 0\n return kind") == verdict
}

test "a chain passes on if its last branch is an if of its own that assigns nothing" {
  guards = each("if p < 10: raise Low", "if p < 5: exit()\n elif p < 10: other = 1; return")
  (last, verdict) = each(
    ("if p > 60: warn()", "passes on"),
    ("if p > 90: return\n if p > 60: warn()", "passes on"),
    ("if p > 60 and is_open(): warn()", "undecided"),
    ("elif p > 60: warn()", "has gaps"),
    ("else:\n  if p > 60: warn()", "has gaps"),
    ("if p > 90: warn()\n elif p > 60: warn()", "has gaps"),
    ("if p > 60: given.is_high = True", "has gaps"),
    ("if p > 60 and (note := read()): warn()", "has gaps"),
  )
  expect first_verdict("{guards}\n {last}\n return 1") == verdict
}

test "a warning after a guard keeps its gaps in a loop" {
  expect first_verdict("while given:\n  if p < 10: raise Low\n  if p > 60: warn()\n return 1")
    == "has gaps"
}

test "a chain in a loop keeps its gaps, but not one in its else" {
  expect first_verdict("while given:\n  with lock:\n   if p < 40: return 1") == "has gaps"
  expect first_verdict("while given: pass\n else:\n  if p < 40: return 1") == "passes on"
}

test "a chain that passes on still lists its unreachable branches" {
  report = followed("def f(p):\n if p > 50: return 1\n if p > 80: return 2\n log(p)\n return 3")
  expect not report.is_clean and report.text() == """
    w.py:2: f: passes on
      unreachable line 3: p > 80
        line 2 takes 80 < p <= 100
    w.py:1: f: always answers
    """
}

test "an unreachable guard is no finding if it's an else, or outside the ranges" {
  guard = each("else:", "elif p < 0:", "elif not 0 <= p <= 100:")
  ending = each("raise Bad", "log(p); exit()")
  report =
    followed("def f(p):\n for _ in tries:\n  if p >= 0: log(p)\n  {guard} {ending}\n return 1")
  expect report.is_clean and report.text() == "w.py:3: f: complete\nw.py:1: f: always answers"
}

test "any other unreachable branch is a finding" {
  branch = each(
    "elif p < 0: return 2",
    "else: return 2",
    "elif p >= 100: raise Bad",
    "elif p < 0:\n  with lock: raise Bad",
  )
  report = followed("def f(p):\n if p >= 0: return 1\n {branch}")
  expect not report.is_clean and report.lines[1].starts_with("  unreachable line 3: ")
}

test "a guard isn't excused because its readings left before its chain" {
  report = followed("def f(p):\n if p > 90: return 1\n log(p)\n if p > 95: raise Bad\n return 2")
  expect not report.is_clean and report.lines.has("  unreachable line 4: p > 95")
}

test "a guard isn't excused in a function that isn't followed" {
  source = "def f(p):\n if p < 0: raise Bad\n else: "
  expect followed(source + "log(p)").lines.has("  unreachable line 2: p < 0")
  expect report_on(source + "return 1").lines.has("  unreachable line 2: p < 0")
}

test "a sensor that a loop sets may have had other readings in earlier laps" {
  start = each(
    "for p in pressures:\n  pass",
    "while p := read():\n  pass",
    "for row in rows:\n  p = row.p",
  )
  (first, second) = each(("1", "None"), ("None", "1"))
  report = followed("""
    def f():
     kind = {first}
     {start}
      if p < 40: kind = {second}
      else: return kind
     return 0
    """)
  expect not report.is_clean
    and report.lines.last() == "  possibly dropped at line 6: 40 <= p <= 100"
}

test "a reading isn't sure to be dropped if an earlier lap's may have given it a value" {
  source = "def f():\n kind = None\n for p in pressures:\n  if p < 40: kind = 1\n return kind"
  expect followed(source).lines.last_items(2)
    == ["w.py:1: f: may drop readings", "  possibly dropped at line 5: 0 <= p <= 100"]
}
