// With --follow, which chains pass their readings on, and which unreachable guards are excused.
import ./helpers { followed, report_on }

// --- Passing on ---

// The verdict on the first chain of a followed function that has this body.
fn first_verdict(body: Str) -> Text {
  copy followed("def f(p, given):\n {body}").lines[0].cut_last(':').1?.trim()
    else panic("no verdict")
}

test "a chain passes on if each of its branches bears on the answer, at any depth" {
  branch = each(
    "return",
    "raise High",
    "exit()",
    "kind += 1",
    "other, kind = pair",
    "spare: str = 'open'",
    "log(kind := 1)",
    "for _ in tries:\n   if is_open(): return 1",
  )
  chain = "if p < 40: kind = 1\n elif p > 60:\n  {branch}"
  expect first_verdict("{chain}\n return kind if given else spare") == "passes on"
}

test "a chain keeps its gaps if one branch has no bearing on the answer" {
  branch = each(
    "log(p)",
    "given = 1",
    "other = 1",
    "shared = 1",
    "kind: str",
    "kind.name = 1",
    "[kind for kind in kinds]",
    "def inner(): return 1",
  )
  ending = "return kind if is_open() else given if is_shut() else shared if given else (other,)"
  expect first_verdict("global shared\n if p < 40: kind = 1\n elif p > 60:\n  {branch}\n {ending}")
    == "has gaps"
}

test "a lone if passes on only if it assigns nothing" {
  (start, verdict) = each(
    ("if p > 60: warn([well.name for well in wells])", "passes on"),
    ("if p > 60: count += 1", "has gaps"),
    ("if p > 60: given.is_high = True", "has gaps"),
    ("if p > 60:\n  if given: p_max = p", "has gaps"),
    ("class Inner:\n  if p > 60: kind = 1", "has gaps"),
  )
  expect first_verdict("{start}\n kind = 0\n return kind") == verdict
}

test "a chain passes on if its last branch is an if of its own that assigns nothing" {
  guards = each("if p < 10: raise Low", "if p < 5: exit()\n elif p < 10: other = 1; return")
  (last, verdict) = each(
    ("if p > 60: warn()", "passes on"),
    ("if p > 90: return\n if p > 60: warn()", "passes on"),
    ("if p > 60 and is_open(): warn()", "undecided"),
    ("elif p > 60: warn()", "has gaps"),
    ("else:\n  if p > 60: warn()", "has gaps"),
    ("if p > 90: warn()\n elif p > 60: warn()", "has gaps"),
    ("if p > 60: given.is_high = True", "has gaps"),
    ("if p > 60 and (note := read()): warn()", "has gaps"),
  )
  expect first_verdict("{guards}\n {last}\n return 1") == verdict
}

test "a warning after a guard keeps its gaps in a loop" {
  expect first_verdict("while given:\n  if p < 10: raise Low\n  if p > 60: warn()\n return 1")
    == "has gaps"
}

test "a chain in a loop keeps its gaps, but not one in its else" {
  expect first_verdict("while given:\n  with lock:\n   if p < 40: return 1") == "has gaps"
  expect first_verdict("while given: pass\n else:\n  if p < 40: return 1") == "passes on"
}

test "a chain that passes on still lists its unreachable branches" {
  report = followed("def f(p):\n if p > 50: return 1\n if p > 80: return 2\n log(p)\n return 3")
  expect not report.is_clean and report.lines.join("\n") == """
    w.py:2: f: passes on
      unreachable line 3: p > 80
        line 2 takes 80 < p <= 100
    w.py:1: f: always answers
    """
}

// --- Guards ---

test "an unreachable guard is no finding if it's an else, or outside the ranges" {
  guard = each("else:", "elif p < 0:", "elif not 0 <= p <= 100:")
  ending = each("raise Bad", "log(p); exit()")
  report =
    followed("def f(p):\n for _ in tries:\n  if p >= 0: log(p)\n  {guard} {ending}\n return 1")
  expect report.is_clean
    and report.lines.join("\n") == "w.py:3: f: complete\nw.py:1: f: always answers"
}

test "any other unreachable branch is a finding" {
  branch = each(
    "elif p < 0: return 2",
    "else: return 2",
    "elif p >= 100: raise Bad",
    "elif p < 0:\n  with lock: raise Bad",
  )
  report = followed("def f(p):\n if p >= 0: return 1\n {branch}")
  expect not report.is_clean and report.lines[1].starts_with("  unreachable line 3: ")
}

test "a guard isn't excused because its readings left before its chain" {
  report = followed("def f(p):\n if p > 90: return 1\n log(p)\n if p > 95: raise Bad\n return 2")
  expect not report.is_clean and report.lines.has("  unreachable line 4: p > 95")
}

test "a guard isn't excused in a function that isn't followed" {
  source = "def f(p):\n if p < 0: raise Bad\n else: "
  expect followed(source + "log(p)").lines.has("  unreachable line 2: p < 0")
  expect report_on(source + "return 1").lines.has("  unreachable line 2: p < 0")
}
