import ./levels { level_of }
import ./scripts { Scripts }
import ./sensors { parse_sensor }

// Reports on the function f, whose sensors p and t range from 0 to 100.
fn report_on(source: Str) -> Report {
  var report = Report.new("w.py", [parse_sensor("p=0..100"), parse_sensor("t=0..100")])
  for function in Scripts.read(source, ["f"], ["p", "t"]) { report.add_function(function) }
  report
}

fn Report.text(self) -> Text { @lines.join("\n") }

test "a printed number reads back as the same reading" (level: Level) {
  number = number_at(level)
  if number.is_finite() { expect number_text(level).to_float() == number }
}

test "a large number isn't printed as an int" {
  expect number_text(level_of(1.2345678901234567e19)) == "12345678901234567e3"
}

test "gaps show which limits they include" {
  expect report_on("""
    def f(p, t):
      if p < 40: pass
      elif p > 40 and t <= 20.5: pass
      elif p > 40 and t >= 21: pass
    """)
      .text()
    == """
      w.py:2: f: has gaps
        gap: p == 40
          sample: p=40, t=50
        gap: 40 < p <= 100 and 20.5 < t < 21
          sample: p=70, t=20.7
      """
}

test "an unknown condition is named, with the readings that rest on it" {
  expect report_on("""
    def f(p, t):
      if p < 40: pass
      elif p > 60 and is_open(): pass
    """)
      .text()
    == """
      w.py:2: f: has gaps
        can't interpret line 3: is_open()
          is_open() is neither a sensor with a range nor a constant
        gap: 40 <= p <= 60
          sample: p=50, t=50
        possible gap: 60 < p <= 100
      """
}

test "an else doesn't make up for an unknown condition" {
  report = report_on("def f(p):\n if g(p): pass\n else: pass")
  expect report.lines[0] == "w.py:2: f: undecided" and not report.is_clean
}

test "a function with no chain isn't passed" {
  report = report_on("def f(p): return g(p)")
  expect report.text() == "w.py:1: f: no chain to check" and not report.is_clean
}
