// Finding a function's chains, and the readings that get to each.
import ../report { Report }
import ./helpers { report_on }

// The lines that say where each chain is, and its verdict.
fn Report.headings(self) -> List<Text> { @lines.filter(line => not line.starts_with(" ")) }

// --- What makes a chain ---

test "ifs that return make one chain, and a last return of a value is its else" {
  ifs = "def f(p):\n if p < 40: return 1\n if p > 60: raise E\n "
  expect report_on("{ifs}return 2").lines.join("\n") == "w.py:2: f: complete"
  expect report_on(ifs + each("return", "return None", "raise E", "log(p)")).lines.join("\n") == """
    w.py:2: f: has gaps
      gap: 40 <= p <= 60
        sample: p=50, t=50
    """
}

test "an if that carries on can't hide a gap in the next one" {
  expect report_on("""
    def f(p):
      if p > 60: warn()
      if p <= 60: return 1
    """).lines
      .join("\n")
    == """
      w.py:2: f: has gaps
        gap: 0 <= p <= 60
          sample: p=30, t=50
      w.py:3: f: has gaps
        gap: 60 < p <= 100
          sample: p=80, t=50
      """
}

test "a conditional expression is a chain" {
  statement = each("return", "kind =")
  report = report_on("def f(p):\n {statement} 1 if p > 5 else 2 if p > 9 else 3")
  expect report.lines[..2] == ["w.py:2: f: complete", "  unreachable line 2: p > 9"]
  expect not report.is_clean
}

test "a conditional expression is a chain inside a larger expression too" {
  choice = "1 if p > 5 else 2 if p > 9 else 3"
  statement = each("return Well(kind={choice})", "return ({choice}), p", "kinds.append({choice})")
  report = report_on("def f(p, t):\n if t < 5: pass\n else: {statement}")
  expect report.lines.has("  unreachable line 3: p > 9") and not report.is_clean
}

test "a match statement is never passed over" {
  expect report_on("""
    def f(p):
      match p:
        case x if x < 5: return 1
    """).lines
      .join("\n")
    == """
      w.py:2: f: undecided
        can't interpret line 3: x
          it's a case of a match statement
        possible gap: 0 <= p <= 100 and 0 <= t <= 100
      """
}

// --- Where chains are found ---

test "chains are found in loops and handlers, and then in inner functions" {
  report = report_on("""
    def f(rows):
      def inner(t):
        if t >= 0: pass
      for p, _ in rows:
        try:
          if p < 50: break
          else: pass
        except E:
          if p < 50: pass
          else: pass
    """)
  expect report.lines == ["w.py:6: f: complete", "w.py:9: f: complete", "w.py:3: f.inner: complete"]
  expect report.is_clean
}

test "chains are found in every block of a loop or a try" {
  loop_start = each("for row in rows:", "async for row in rows:", "while more():")
  handler = each("except", "except*")
  report = report_on("""
    async def f(p):
      {loop_start}
        if p < 1: pass
      else:
        if p < 2: pass
      try:
        if p < 3: pass
      {handler} A:
        if p < 4: pass
      {handler} B:
        if p < 5: pass
      else:
        if p < 6: pass
      finally:
        if p < 7: pass
    """)
  expect report.headings() == [3, 5, 7, 9, 11, 13, 15].map(line => "w.py:{line}: f: has gaps")
}

test "a chain in an inner class's body or a lambda's default runs in the function, so it's its own" {
  choice = "1 if p > 5 else 2 if p > 9 else 3"
  statement = each("class Well: kind = {choice}", "grade = lambda kind={choice}: kind")
  report = report_on("def f(p, t):\n if t < 5: pass\n else: pass\n {statement}")
  expect report.headings() == ["w.py:2: f: complete", "w.py:4: f: complete"]
  expect report.lines.has("  unreachable line 4: p > 9") and not report.is_clean
}

// --- Which readings get to a chain ---

test "a nested chain is checked on the readings that get to it" {
  expect report_on("""
    def f(p, t):
      if p < 40:
        pass
      elif p < 80:
        if p >= 40 and t < 50: pass
        elif p < 70: pass
      elif p < 60:
        if t < 1: pass
      else:
        pass
    """).lines
      .join("\n")
    == """
      w.py:2: f: complete
        unreachable line 7: p < 60
          line 2 takes 0 <= p < 40
          line 4 takes 40 <= p < 60
      w.py:5: f: has gaps
        gap: 70 <= p < 80 and 50 <= t <= 100
          sample: p=75, t=70
      w.py:8: f: never reached
      """
}

test "readings that have left don't count against a later chain" {
  expect report_on("""
    def f(p, t):
      if p < 10: log(p)
      elif p < 20: return
      else:
        if t > 90: raise TooHot
        else: log(t)
      if p < 10: pass
      elif p >= 20 and t <= 90: pass
    """).lines
      .join("\n")
    == """
      w.py:2: f: complete
      w.py:7: f: complete
      """
}

test "readings that leave a block don't get to the rest of it" {
  way_out = each("return", "raise Low", "break", "continue")
  report = report_on("""
    def f(p):
      for row in rows:
        if p < 40: {way_out}
        log(p)
        if p >= 40: pass
        {way_out}
        if p >= 40: pass
    """)
  expect report.headings()[1..] == ["w.py:5: f: complete", "w.py:7: f: never reached"]
}

test "readings that leave a try, a with or a loop still get to a later chain" {
  (opening, way_out, closing) = each(
    ("try:", "raise Low", "except Low: pass"),
    ("try:", "return read()", "except OSError: pass"),
    ("with suppress(Low):", "raise Low", "pass"),
    ("for row in rows:", "break", "pass"),
    ("for row in rows:", "continue", "pass"),
    ("for row in rows:", "return", "pass"),  // There may be no rows.
    ("while True:", "break", "pass"),
  )
  body = each(way_out, "if p < 40: {way_out}")
  report = report_on("""
    def f(p):
      {opening}
        {body}
      {closing}
      if p < 10: pass
      elif p >= 40: pass
    """)
  expect report.lines.last_items(3)
    == ["w.py:5: f: has gaps", "  gap: 10 <= p < 40", "    sample: p=20, t=50"]
}

test "readings that leave a block get to its handler, its else or its finally" {
  (opening, way_out, closing) = each(
    ("try:", "raise Low", "except Low:"),
    ("try:", "return", "finally:"),
    ("for row in rows:", "continue", "else:"),
  )
  report = report_on("""
    def f(p):
      {opening}
        if p < 40: {way_out}
      {closing}
        if p < 10: pass
        elif p >= 40: pass
    """)
  expect report.lines.last_items(3)
    == ["w.py:5: f: has gaps", "  gap: 10 <= p < 40", "    sample: p=20, t=50"]
}

test "an assert and a while's test keep no readings out" {
  start = each("assert p < 40\n ", "while p < 40:\n  ")
  expect report_on("def f(p):\n {start}if p < 40: pass").lines[..2]
    == ["w.py:3: f: has gaps", "  gap: 40 <= p <= 100"]
}
