# Reviews

## 2027-01-07, at cd8b775
### What I tried
- `--step`: 2,364 gaps with open, closed, negative, tiny and huge limits, against exact fractions, and 17 odd
  spellings of the option. All were right.
- `--follow`: `while True:`, `suppress`, `finally`, warnings after guards, and mixtures of them. All were as the tickets say.
- Every function in 158 files of Python's library, with `--follow`, `--overlaps` and `--step`. None crashed, and no
  file took over 15 seconds. A script that's reached through a link or a pipe is read properly.
- Sensors that the script's own code changes. That's where all five bugs are.

### Bugs, worst first
In each, the sensor changes in a way that NOTES.md says is noticed, so the right answer is `undecided`, with exit
code 1. With `--follow`, the command says `complete` and `always answers`, and exits with 0. Yet Python returns `None`
for a reading in range, which breaks rule 10. Without `--follow`, the chain is `complete` too, and all but bug 4 exit with 0.

Run each as `gapfinder wells.py classify --range 'SENSOR=0..120' --follow`.

**1. A class method's change to its own class is missed.** SENSOR is `Well.p`, and a reading of 13 gets `None`.
NOTES.md counts a change by any of the script's methods that's called by name.
```python
class Well:
    p = 13
    @classmethod
    def to_kpa(cls):
        cls.p = cls.p * 10
def classify():
    Well.to_kpa()
    if Well.p < 40: return "idle"
    elif Well.p <= 120: return "open"
```
It's also `complete` when `classify` is a class method that calls `cls.to_kpa()`, and SENSOR is `cls.p`. A static method
that writes to `Well.p` is noticed.

**2. A helper's change to a global is missed if a comprehension or a lambda in it reuses the global's name.** SENSOR is
`well.p`, and 13 gets `None`. NOTES.md counts a helper's change to a global sensor.
```python
from types import SimpleNamespace
well, spares = SimpleNamespace(p=13), []
def to_kpa():
    print([well.name for well in spares])
    well.p = well.p * 10
def classify():
    to_kpa()
    if well.p < 40: return "idle"
    elif well.p <= 120: return "open"
```
`spares.sort(key=lambda well: well.p)` in place of the `print` hides it too. Calling the loop's variable `spare` gives
`undecided`.

**3. A helper's change is missed if the helper imports the sensor's module itself.** SENSOR is `plant.p`. With
`p = 13` in plant.py, it gets `None`. The write is in the script's own function, under the sensor's own name.
```python
import plant
def to_kpa():
    import plant
    plant.p = plant.p * 10
def classify():
    to_kpa()
    if plant.p < 40: return "idle"
    elif plant.p <= 120: return "open"
```
Without the second `import`, it's `undecided`.

**4. An `append` to a rolling window isn't a change.** SENSOR is `window[0]`, and
`classify(deque([50, 110], maxlen=2), 60)` gives `None`, since the `append` pushes the oldest reading out. NOTES.md
counts a change by a method of a deque.
```python
def classify(window, latest):
    if window[0] > 100: return "alarm"
    window.append(latest)
    if window[0] < 40: return "idle"
    elif window[0] <= 100: return "open"
```
With `appendleft`, it's `undecided`.

**5. A helper that's written as a lambda isn't looked into.** SENSOR is `row['p']`, and `classify({'p': 13})` gives
`None`. It's the script's own function, and is called by the only name that it has.
```python
to_kpa = lambda row: row.update(p=row['p'] * 10)
def classify(row):
    to_kpa(row)
    if row['p'] < 40: return "idle"
    elif row['p'] <= 120: return "open"
```
It's also missed when the lambda is inside `classify`. The same helper as a `def` gives `undecided`.

### For the owner to decide
I saw each of these. They look deliberate, or no rule covers them. The first four can exit with 0 though a reading is lost.
- **Other spellings of a sensor.** After `row['p'] = row['p'] * 10`, a chain on `row.p` is `complete`, though in pandas
  they're the same value. So is one on `self.p` after `Site.p = Site.p * 10` in a method of `Site`. README.md names neither.
- **Code that isn't plain to see.** `for step in STEPS: step(well)`, and `r = row` followed by `r *= 10`, leave a
  chain `complete`.
- **A `None` that counts as an answer.** `return kind` "always answers" if `kind` is a parameter whose default is `None`.
  So does `return kind.upper()` when `kind` was set to `None`, though that crashes.
- **Another `with` that swallows errors.** A function that ends in `with ignoring(KeyError): return table[p]`
  "always answers".
- **A sample that the rig can't be set to isn't marked.** `40 < p < 45` with a step of 5 gives 42.
- **False alarms.** `["hi" if p > 50 else "lo" for p in readings]` is `undecided`, because "the function changes p".
  A function that ends in `while 1:` "may drop readings". A chain inside an excused guard, as in
  `if p < 0: raise ValueError("very low" if p < -5 else "low")` on 0..120, is `never reached`, which is a finding.
- **Time.** A function with 300 separate blocks, each an `if` around an `if ...: return`, took 14 seconds with
  `--follow`, `--overlaps` and `--step`.

## 2027-01-07, second review, at e09cfa5
The code is the same as in the review above, whose five bugs are still open. I looked elsewhere.

### What I tried
- `--follow` on 4,438 random functions with `:=`, `nonlocal`, `del`, `match`, unpacking, `finally` and exits inside
  expressions, against running them. No drop was missed, and no `dropped` reading got a value.
- 27 odd ranges, six encodings, three kinds of line end, and scripts that are empty, cut short, or named like one of
  Python's modules. Each was read rightly or refused with exit code 2, and no script was run.
- A chain on an attribute and two items, put into the functions and methods of 191 files of Python's library, so that
  the search for changes ran on real code. None crashed, and no file took over 15 seconds.
- Roundabout ways to set a limit, ordinary uses of `sys`, and conditional expressions in odd places.
- Long chains, grids, lists of values, and many wells in one function.

### Bugs, worst first
None of these gives a wrong exit code of 0.

**1. A function of 15 lines, with a trip rule for each of 13 wells, takes 103 seconds and 6 GB.**
```sh
{ echo 'def trip(row):'
  for i in $(seq 13); do echo "    if row.p$i > 100 and row.t$i > 300 and row.q$i < 5: return 'well $i'"; done
  echo "    return 'ok'"; } > wells.py
gapfinder wells.py trip $(for i in $(seq 13); do echo -r row.p$i=0..120 -r row.t$i=0..350 -r row.q$i=0..90; done)
```
The right answer is the one line `complete`, in seconds: the chain ends in a default, and no two branches share a sensor.
The command does print that line, but each well about triples the memory, so I didn't dare try 14. Ten wells take 2
seconds, and twelve take 26 seconds and 2 GB. Twenty wells with only `p` and `t` take 65 seconds and 4 GB. README.md and
NOTES.md accept such a cost only for a sensor with a hole cut in the middle of its range, and no sensor here has one.

**2. Reading `sys.__excepthook__` or `sys.__stderr__` anywhere in the script stops `sys.exit` from counting as an exit.**
Run `gapfinder wells.py classify --range p=0..120`.
```python
import sys
def log_crash(*error):
    sys.__excepthook__(*error)
def classify(p):
    if p > 100: sys.exit("off the scale")
    if p <= 100: return "open"
```
The right answer is `complete`, with exit code 0, as it is when `log_crash` only prints. NOTES.md makes `sys.exit` an
ordinary call if the script may give it another meaning, and this script does none of the things that it lists. The command
reports two gaps and exits with 1. One has the sample `p=110`, which stops the script before that chain. With `--follow`
it says `dropped at the end: 100 < p <= 120`, though an exit is an answer. `print(..., file=sys.__stderr__)` and
`sys.stdout = sys.__stdout__` do the same, and so does another function's use of its own parameter named `sys`.

**3. A conditional expression inside a condition isn't checked.** Run
`gapfinder wells.py classify --range p=0..120 --range t=0..350`.
```python
def classify(p, t):
    if p > (45 if t < 200 else 50 if t < 100 else 55): return "open"
    else: return "idle"
```
The report should have `unreachable line 2: t < 100`, since README.md counts a conditional expression as a chain "even
inside a larger expression". It does if the same expression is assigned, or is in a `while`'s test. Here it says only that
the outer chain is `undecided`, so the exit code is still 1. One in another conditional expression's test, or in the subject
of a `match`, is left out too.

### For the owner to decide
I saw each of these. They look deliberate, or no rule covers them. The first four exit with 0 though a reading is lost.
- **A limit that's set through the script's own module.** After `HIGH = 45` and `__main__.HIGH = 50`, `p <= 45` and
  `p > HIGH` are `complete`, though 47 gets `None`. So they are after a write through `sys.modules.get(__name__)`,
  `importlib.import_module(__name__)` or `builtins.exec`. One through `sys.modules[__name__]` is meant to be noticed.
- **Two lone `if`s that act.** With `--follow`, `if p < 40: valve.close()`, `if p > 45: valve.vent()` and `return "done"`
  pass as two warnings, though nothing is done from 40 to 45. With an `elif`, that's a gap.
- **A name for `None`.** With `NO_CLASS = None` in the module, `return NO_CLASS` "always answers".
- **A function that's replaced by an assignment.** After `classify = lambda p: ...` or `classify = newer`, only the old
  `def classify` is checked, and nothing says so.
- **A sensor that's worked out from another.** After `kpa = bar * 100`, with a range for each, `bar=50, kpa=11000` is
  listed as `dropped`. No run has that pair, and a `bar` of 50 is answered.
- **False alarms.** `if kind is None: kind = "open"` before `return kind` still "may drop readings". A property whose
  getter is complete exits with 1, since its setter has "no chain to check".
- **Names that are refused.** A range can't be given for `window[-1]`, the latest reading. A function named `grade_µs`,
  with the micro sign, isn't found by that spelling.
