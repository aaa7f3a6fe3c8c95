import ./levels { level_of }
import ./reader_tests/helpers { followed, report_on }

test "a printed number reads back as the same reading" (level: Level) {
  number = number_at(level)
  if number.is_finite() { expect number_text(level).to_float() == number }
}

test "a large number isn't printed as an int" {
  expect number_text(level_of(1.2345678901234567e19)) == "12345678901234567e3"

  // Just past 2^54, the fewest digits of a float are already those of a different int.
  expect number_text(level_of(18014398509481992.0)) == "1801439850948199e1"
  expect number_text(level_of(-18014398509481992.0)) == "-1801439850948199e1"
}

test "gaps show which limits they include" {
  expect report_on("""
    def f(p, t):
      if p < 40: pass
      elif p > 40 and t <= 20.5: pass
      elif p > 40 and t >= 21: pass
    """).lines
      .join("\n")
    == """
      w.py:2: f: has gaps
        gap: p == 40
          sample: p=40, t=50
        gap: 40 < p <= 100 and 20.5 < t < 21
          sample: p=70, t=20.7
      """
}

test "an unknown condition is named, with the readings that rest on it" {
  expect report_on("""
    def f(p, t):
      if p < 40: pass
      elif p > 60 and is_open(): pass
    """).lines
      .join("\n")
    == """
      w.py:2: f: has gaps
        can't interpret line 3: is_open()
          is_open() is neither a sensor with a range nor a constant
        gap: 40 <= p <= 60
          sample: p=50, t=50
        possible gap: 60 < p <= 100
      """
}

test "an else doesn't make up for an unknown condition" {
  report = report_on("def f(p):\n if g(p): pass\n else: pass")
  expect report.lines[0] == "w.py:2: f: undecided" and not report.is_clean
}

test "a function with no chain isn't passed" {
  report = report_on("def f(p): return g(p)")
  expect report.lines.join("\n") == "w.py:1: f: no chain to check" and not report.is_clean
}

test "each unreachable branch comes with the reason" {
  expect report_on("""
    def f(p, t):
      if p > 50: return 1
      if p > 80 and t <= 5: return 2
      if p < 0: return 3
      if p <= 50: return 4
      return 5
    """).lines
      .join("\n")
    == """
      w.py:2: f: complete
        unreachable line 3: p > 80 and t <= 5
          line 2 takes 80 < p <= 100 and 0 <= t <= 5
        unreachable line 4: p < 0
          no reading that gets to the chain satisfies it
        unreachable line 6: return 5
          the earlier branches take every reading
      """
}

test "a possible drop is a finding, even if every chain is complete" {
  report = followed("def f(p):\n for _ in tries:\n  return 1 if p < 40 else 2")
  expect not report.is_clean and report.lines.join("\n") == """
    w.py:3: f: complete
    w.py:1: f: may drop readings
      possibly dropped at the end: 0 <= p <= 100
    """
}
