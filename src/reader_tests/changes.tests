// A sensor that a function may change isn't interpreted. The sections follow those of NOTES.md.
import ./helpers { converted, inside, last_condition }

// Whether `{sensor} < 1` is uninterpreted after a statement. That has to be because of a change.
fn is_changed_by(statement: Str, sensor: Str) -> Bool {
  source = "def f(well, other, row, box):\n {statement}\n if {sensor} < 1: pass"
  condition = last_condition(source, [sensor])
  if condition == :under(0, 1.0) { return false }
  expect condition.unknowns().map(unknown => unknown.reason) == ["the function changes {sensor}"]
  true
}

// --- Variables ---

test "a sensor that the function changes isn't interpreted" {
  change = each("p = p * 10", "p += 1", "(p := 1)", "for p in x: pass", "import p", "p, q = x")
  expect last_condition("def f(p):\n {change}\n if p < 1: pass").unknowns()[0].reason
    == "the function changes p"
}

test "a sensor may be a global, or a local that's set once before it's compared" {
  setup = each("pass", "p = well.read()", "row['other'] = 1")
  expect last_condition("def f(well):\n {setup}\n if p < 1: pass") == converted("p < 1")
  expect last_condition("def f():\n if p < 1: pass\n p = 2") is :unknown(_)
}

test "every way to bind a name changes a sensor, and unfixes a constant" {
  binding = each(
    "del X",
    "X: float = 1",
    "with open_well() as X: pass",
    "from site import reading as X",
    "import X.tools",
    "def X(): pass",
    "class X: pass",
    "try: pass\n except Error as X: pass",
    "match x:\n  case X: pass",
    "match x:\n  case 1 as X: pass",
    "match x:\n  case [1, *X]: pass",
    "match x:\n  case \{'a': 1, **X}: pass",
    "def reset():\n  nonlocal X",
    "def reset():\n  nonlocal X\n  X = 0",
  )
  expect last_condition("def f(p):\n {binding.replace("X", "p")}\n if p < 1: pass") is :unknown(_)
  expect last_condition("def f(p):\n X = 1\n {binding}\n if p < X: pass") is :unknown(_)
  expect last_condition("def f(p):\n {binding}\n if p < 1: pass") == :under(0, 1.0)
}

test "an inner scope's own variable doesn't change a sensor of that name" {
  other = each(
    "def g(p): p += 1",
    "async def g(): p = 0",
    "def g():\n  global p\n  p = 0",
    "g = lambda p: -p",
    "g = lambda: (p := 0)",
    "[g(p) for p in past]",
    "class C: p = 0",
  )
  expect last_condition("def f(p):\n {other}\n if p < 1: pass") == :under(0, 1.0)
  expect last_condition("def f(p):\n if p < 1: pass\n {other}") == :under(0, 1.0)
  expect inside(other, "p < 1") == :under(0, 1.0)
}

test "a real change from inside one still counts" {
  change =
    each("def g():\n  nonlocal p\n  p = 0", "[(p := x) for x in past]", "def g(x=(p := 0)): pass")
  expect last_condition("def f(p):\n {change}\n if p < 1: pass") is :unknown(_)
}

test "a parameter's annotation runs in the function around it" {
  expect last_condition("def f(p):\n def g(x: (p := 0)): pass\n if p < 1: pass") is :unknown(_)
  expect inside("def h(x: (A := 2)): pass", "p < A") is :unknown(_)
}

test "a chain on a comprehension's variable isn't one on the sensor that it hides" {
  chain = each("[1 if p < 1 else 0 for p in past]", "[0 for p in past if (1 if p < 1 else 0)]")
  expect last_condition("def f({each("p", "")}):\n if p < 5: return\n {chain}") is :unknown(_)
}

test "a global isn't taken for the parameter of the function around it" {
  source =
    "def vent():\n global p\n p = 0\ndef f(p):\n def g():\n  global p\n  vent()\n  if p < 1: 0"
  expect last_condition(source) is :unknown(_)
}

test "a sensor that an enclosing function changes is interpreted only as a parameter" {
  expect inside("p *= 10", "p < 1") is :unknown(_)
  expect inside("pass", "row['t'] < 1", later: "row['t'] = 0") is :unknown(_)
  expect last_condition("def f():\n row['t'] = 0\n def g():\n  if row['t'] < 1: pass")
    is :unknown(_)
  expect last_condition("def f(row):\n row['t'] = 0\n def g(row):\n  if row['t'] < 1: pass")
    == :under(1, 1.0)
}

// --- Attributes and items ---

test "an attribute isn't interpreted if it, or what holds it, may be replaced" {
  (change, sensor) = each(
    ("well.p = 0", "well.p"),
    ("well.p += 1", "well.p"),
    ("del well.p", "well.p"),
    ("well.p, x = pair", "well.p"),
    ("for well.p in xs: pass", "well.p"),
    ("well = other", "well.p"),
    ("well.head = other", "well.head.p"),
    ("well.head.p = 0", "well.head.p"),
    ("row[i].p = 0", "row[3].p"),
  )
  expect is_changed_by(change, sensor)
}

test "nor is an item that may be replaced" {
  change = each("row['t'] = 0", "row[key] *= 2", "row = other", "del row['t']")
  expect last_condition("def f(row):\n {change}\n if row['t'] < 1: pass") is :unknown(_)
}

test "setting one attribute leaves the others alone" {
  change = each(
    "well.t = 0",
    "other.p = well.p",
    "well.head.p = 0",
    "well['t'] = 0",
    "well[0] = 0",
    "p = well.p",
    "get().p = 0",
  )
  expect not is_changed_by(change, "well.p")
}

test "a list's or a dict's own methods change its items, and setattr an attribute" {
  (change, sensor) = each(
    ("row.pop(0)", "row[1]"),
    ("well.update(p=0)", "well['p']"),
    ("setattr(well, 'p', 0)", "well.p"),
  )
  expect is_changed_by(change, sensor)
}

test "a sensor may be changed through its holder's dict of attributes, or by a deque's methods" {
  expect is_changed_by(each("well.__dict__.update(p=0)", "vars(well)['p'] = 0"), "well.p")
  expect is_changed_by(each("row.popleft()", "row.rotate()"), "row[1]")
}

test "a write changes a sensor however it's spelled" {
  (change, sensor) = each(
    ("object.__setattr__(well, 'p', 0)", "well.p"),
    ("fields = vars(well); fields['p'] = 0", "well.p"),
    ("well.__dict__ = saved", "well.p"),
    ("exec('well.p = 0')", "well.p"),
    ("well.__setitem__('p', 0)", "well['p']"),
    ("list.sort(row)", "row[1]"),
  )
  expect is_changed_by(change, sensor)
}

test "deleting an item of a list changes the items after it" {
  expect is_changed_by("del row[0]", "row[1]")
  expect not is_changed_by("row[0] = 0", "row[1]")
  expect not is_changed_by("del well['t']", "well['p']")
}

test "a write through loc or at is one to that item, and through iloc or iat to any" {
  (statement, sensor) = each(
    ("row.at['p'] += 1", "row['p']"),
    ("del row.loc['p']", "row['p']"),
    ("row.loc[['p', 't']] = 0", "row['p']"),
    ("row.loc[3, 'p'] = 0", "row['p'][3]"),
    ("row.iat[0] = 0", "row[1]"),
    ("row.loc['a'] = box", "row['a'].p"),
    ("row['a'].loc['p'] = 0", "row['a']['p']"),
    ("row.loc['a']['p'] = 0", "row['a']['p']"),
    ("head = row.iloc[0]; head.p = 0", "row['a'].p"),
    ("box.loc['it'] = row; box['it']['p'] = 0", "row['p']"),
    ("row.at['p'] = 0", "row.loc['p']"),
    ("row['p'] = 0", "row.iloc[0]"),
    ("row.loc = box", "row.loc['p']"),
  )
  expect is_changed_by(statement, sensor)
}

test "an indexer changes nothing else" {
  (statement, sensor) = each(
    ("row.loc[0] = 0", "row[1]"),
    ("box.iloc[0] = row.iloc[0]", "row['p']"),
    ("row.loc = box", "row['p']"),
    ("row.loc.p = 0", "row.p"),
    ("row.loc['last']['p'] = 0", "row['p']"),
    ("out = Result(row.loc['id']); out['p'] = 0", "row['p']"),
  )
  expect not is_changed_by(statement, sensor)
}

test "whatever changes an attribute changes the item of that name, and the other way round" {
  statement = each(
    "row.p = 0",
    "row['p'] = 0",
    "del row['p']",
    "row[key] = 0",
    "row.iloc[0] = 0",
    "row.update(p=0)",
    "setattr(row, name, 0)",
    "vars(row)['p'] = 0",
    "r = copy(row); r['p'] = 0",
    "for r in [row]: r.p = 0",
    "box.it = row; box['it'].p = 0",
    "r = box; r = r.next; r = row; r['p'] = 0",
  )
  expect is_changed_by(statement, each("row.p", "row['p']", "row.loc['p']"))
}

test "no attribute is a numbered item" {
  expect not is_changed_by("setattr(row, name, 0)", "row[0]")
}

test "an append or an extend may change every numbered item, and no other" {
  statement = each(
    "row.append(0)",
    "row.extend(box)",
    "deque.append(row, 0)",
    "r = row; r += box",
    "for r in (row, box): r += [0]",
  )
  expect is_changed_by(statement, each("row[0]", "row[7]", "row[0].p", "row.iloc[0]"))
  expect not is_changed_by(statement, each("row['p']", "row.p"))
}

test "adding to something else doesn't move a window" {
  (statement, sensor) = each(
    ("box.append(row)", "row[0]"),
    ("row.append(0)", "row['p'][0]"),
    ("total = sum(row); total += box", "row[0]"),
    ("r = row; r.log.append(0)", "row.window[0]"),
  )
  expect not is_changed_by(statement, sensor)
}

// --- Other names ---

test "a sensor may be changed through another name for what holds it" {
  (change, sensor) = each(
    ("w = well; w.p = 0", "well.p"),
    ("w: Well = well; w.p = 0", "well.p"),
    ("v = w = well; u = w; u.p = 0", "well.p"),
    ("head = well.head; head.p = 0", "well.head.p"),
    ("cells = row; cells[i] = 0", "row[1]"),
  )
  expect is_changed_by(change, sensor)
  expect last_condition("def f(a):\n row = a.row\n a.row['t'] = 0\n if row['t'] < 1: pass")
    is :unknown(_)

  expect not is_changed_by(each("w = well; w.t = 0", "w = other; w.p = 0"), "well.p")
  expect last_condition("def f(a):\n p = a.p\n a.p = 0\n if p < 1: pass") == :under(0, 1.0)
}

test "that name may come from a loop or a tuple, or be set again" {
  (change, sensor) = each(
    ("for w in (well, other): w.p -= 40", "well.p"),
    ("w = well; w.p -= 40; w = other", "well.p"),
    ("w, v = well, other; w.p *= 10", "well.p"),
    ("w = row[i]; w.p *= 10", "row[3].p"),
    ("other.source = well; other.source.p = 0", "well.p"),
  )
  expect is_changed_by(change, sensor)
  expect last_condition("def f(rows, i):\n row = rows[i]\n rows[i]['t'] = 0\n if row['t'] < 1: 0")
    is :unknown(_)
}

test "keeping results beside a sensor doesn't change it" {
  statement = each(
    "kinds = [None] * len(rows); kinds[i] = row",
    "out = Result(row['id']); out['t'] = row['t']",
    "out = \{'row': row}; out[key] = 0",
    "row['last']['t'] = row['t']",
    "seen.append(row); seen.sort()",
    "score = rate(row); score += 1",
  )
  source = "def f(rows):\n for i, row in enumerate(rows):\n  {statement}\n  if row['t'] < 1: pass"
  expect last_condition(source) == :under(1, 1.0)
}

test "an inner function may change what it hides, if it may be given that" {
  change = each(
    "for step in [lambda row: row.update(t=0)]: step(row)",
    "def scale(row): row['t'] *= 10\n retry(scale, row)",
    "class C:\n  def keep(c, r): c.r = r\n  def run(c): c.r['t'] = 0\n x = C(); x.keep(row); x.run()",
    "class C:\n  row = row\n  row['t'] = 0",
  )
  source = "def f({each("row", "")}):\n {change}\n if row['t'] < 1: pass"
  expect last_condition(source) is :unknown(_)
}

test "a helper's inner function that's handed on may be given the local that it hides" {
  helper = "def h(row):\n def scale(row): row['t'] *= 10\n retry(scale, row)"
  expect last_condition("{helper}\ndef f(row):\n h(row)\n if row['t'] < 1: pass") is :unknown(_)
}

test "a helper may import a sensor's holder for itself" {
  start = "from plant import row\ndef to_kpa():\n from plant import"
  end = "def f():\n to_kpa()\n if row['t'] < 1: pass"
  expect last_condition("{start} row\n row['t'] *= 10\n{end}") is :unknown(_)
  expect last_condition("{start} spare as row\n row['t'] *= 10\n{end}") == :under(1, 1.0)
}

test "a class method changes the class that it's called on, and its heirs" {
  (call, sensor, is_changed) = each(
    ("A.scale()", "B.p", true),
    ("B.scale()", "B.p", true),
    ("B.scale()", "A.p", false),
    ("well.scale()", "A.p", true),
    ("well.scale()", "well.p", true),
    ("A.scale()", "well.p", false),
    ("spare = A.make(); spare.p = 0", "B.p", false),
  )
  classes = "class A:\n @classmethod\n def scale(cls): cls.p *= 10\nclass B(A): pass"
  source = "{classes}\ndef f(well):\n {call}\n if {sensor} < 1: pass"
  expect (last_condition(source, [sensor]) is :unknown(_)) == is_changed
}

// --- Writes that are plainly to another object ---

test "an item of something in or around a sensor's holder isn't that holder's attribute" {
  source = each(
    "def count(w): w.counts[kind] += 1\ndef f(well):\n count(well)",
    "def f(wells):\n wells.sort()\n for well in wells: pass",
    "def f(well):\n w = None\n w = well\n w.counts[kind] += 1",
    "def f(queue):\n well = queue.pop(0)",
  )
  expect last_condition("{source}\n if well.p < 1: pass", ["well.p"]) == :under(0, 1.0)
}

test "an assignment to a table's column changes its rows under either spelling" {
  change = each("table['p'] *= 10", "table.p *= 10", "table[key] *= 10", "table.loc[:, 'p'] = 0")
  sensor = each("row.p", "row['p']")
  source = "def f(table):\n {change}\n for row in table:\n  if {sensor} < 1: pass"
  expect last_condition(source, [sensor]) is :unknown(_)
}

// --- Helpers ---

test "a sensor may be changed by one of the script's own functions" {
  source = each(
    "def to_bar(r): r['t'] *= 10\ndef f(row):\n to_bar(row)\n if row['t'] < 1: pass",
    "def f(row):\n def to_bar(r): r['t'] *= 10\n to_bar(row)\n if row['t'] < 1: pass",
    "class R:\n def cool(self): self['t'] -= 30\ndef f(row):\n row.cool()\n if row['t'] < 1: pass",
    "def vent():\n global p\n p -= 30\ndef f():\n vent()\n if p < 1: pass",
    "def vent(name): globals()[name] -= 30\ndef f():\n vent('p')\n if p < 1: pass",
  )
  expect last_condition(source) is :unknown(_)
}

test "a sensor may be changed by the constructor of an inner class" {
  source = "def f(row):\n class C:\n  def __init__(c, r): r['t'] = 0\n C(row)\n if row['t'] < 1: 0"
  expect last_condition(source) is :unknown(_)
}

test "a helper may be inherited, or return what holds the sensor" {
  source = each(
    "class A:\n def __init__(a, r): r['t'] *= 10\nclass B(A): pass\ndef f(row):\n B(row)",
    "class A:\n def to_bar(r): r['t'] *= 10\nclass B(A): pass\ndef f(row):\n B.to_bar(row)",
    "def latest(): return row\ndef f():\n latest()['t'] *= 10",
    "def each(): yield row\ndef f():\n for r in each(): r['t'] *= 10",
    "def f(row):\n super().update(t=0)",
  )
  expect last_condition("{source}\n if row['t'] < 1: pass") is :unknown(_)
}

test "a helper may be written as a lambda" {
  helper = "to_kpa = lambda r: r.update(t=r['t'] * 10)"
  source = each("{helper}\ndef f(row):", "def f(row):\n {helper}")
  expect last_condition("{source}\n to_kpa(row)\n if row['t'] < 1: pass") is :unknown(_)
  expect last_condition("{source}\n to_kpa(spare)\n if row['t'] < 1: pass") == :under(1, 1.0)
}

test "a helper doesn't change a global that it only reads, or a parameter of the same name" {
  source = each(
    "def show():\n global p\n print(p)\ndef f():\n show()",
    "def show(): p = 0\ndef f():\n show()",
    "def vent():\n global p\n p -= 30\ndef f(p):\n vent()",
    "def vent():\n global p\n p -= 30\ndef f():\n f()",
  )
  expect last_condition("{source}\n if p < 1: pass") == :under(0, 1.0)
}

test "one helper may store a sensor's holder in an object, and another change it there" {
  (store, change) = each(
    ("r.it = w", "r.it['t'] = 0"),
    ("r.slots[0] = w", "for each in r.slots: each.t = 0"),
    ("r.slots.append(w)", "for each in r.slots: each.t = 0"),
  )
  (attached, is_changed) = each(("row", true), ("spare", false))
  helpers = "class Rig:\n def attach(r, w): {store}\n def scale(r):\n  {change}"
  calls = "rig.attach({attached}); rig.scale()"
  source = "{helpers}\ndef f(row, spare, rig):\n {calls}\n if row['t'] < 1: pass"
  expect (last_condition(source) is :unknown(_)) == is_changed
}

test "merely giving a sensor's holder to a call doesn't change it" {
  expect not is_changed_by(each("print(row)", "for step in STEPS: step(row)"), "row['p']")
}
