# Reviews

## 2027-01-07, at cd8b775
### What I tried
- `--step`: 2,364 gaps with open, closed, negative, tiny and huge limits, against exact fractions, and 17 odd
  spellings of the option. All were right.
- `--follow`: `while True:`, `suppress`, `finally`, warnings after guards, and mixtures of them. All were as the tickets say.
- Every function in 158 files of Python's library, with `--follow`, `--overlaps` and `--step`. None crashed, and no
  file took over 15 seconds. A script that's reached through a link or a pipe is read properly.
- Sensors that the script's own code changes. That's where all five bugs are.

### Bugs, worst first
In each, the sensor changes in a way that NOTES.md says is noticed, so the right answer is `undecided`, with exit
code 1. With `--follow`, the command says `complete` and `always answers`, and exits with 0. Yet Python returns `None`
for a reading in range, which breaks rule 10. Without `--follow`, the chain is `complete` too, and all but bug 4 exit with 0.

Run each as `gapfinder wells.py classify --range 'SENSOR=0..120' --follow`.

**1. A class method's change to its own class is missed.** SENSOR is `Well.p`, and a reading of 13 gets `None`.
NOTES.md counts a change by any of the script's methods that's called by name.
```python
class Well:
    p = 13
    @classmethod
    def to_kpa(cls):
        cls.p = cls.p * 10
def classify():
    Well.to_kpa()
    if Well.p < 40: return "idle"
    elif Well.p <= 120: return "open"
```
It's also `complete` when `classify` is a class method that calls `cls.to_kpa()`, and SENSOR is `cls.p`. A static method
that writes to `Well.p` is noticed.

**2. A helper's change to a global is missed if a comprehension or a lambda in it reuses the global's name.** SENSOR is
`well.p`, and 13 gets `None`. NOTES.md counts a helper's change to a global sensor.
```python
from types import SimpleNamespace
well, spares = SimpleNamespace(p=13), []
def to_kpa():
    print([well.name for well in spares])
    well.p = well.p * 10
def classify():
    to_kpa()
    if well.p < 40: return "idle"
    elif well.p <= 120: return "open"
```
`spares.sort(key=lambda well: well.p)` in place of the `print` hides it too. Calling the loop's variable `spare` gives
`undecided`.

**3. A helper's change is missed if the helper imports the sensor's module itself.** SENSOR is `plant.p`. With
`p = 13` in plant.py, it gets `None`. The write is in the script's own function, under the sensor's own name.
```python
import plant
def to_kpa():
    import plant
    plant.p = plant.p * 10
def classify():
    to_kpa()
    if plant.p < 40: return "idle"
    elif plant.p <= 120: return "open"
```
Without the second `import`, it's `undecided`.

**4. An `append` to a rolling window isn't a change.** SENSOR is `window[0]`, and
`classify(deque([50, 110], maxlen=2), 60)` gives `None`, since the `append` pushes the oldest reading out. NOTES.md
counts a change by a method of a deque.
```python
def classify(window, latest):
    if window[0] > 100: return "alarm"
    window.append(latest)
    if window[0] < 40: return "idle"
    elif window[0] <= 100: return "open"
```
With `appendleft`, it's `undecided`.

**5. A helper that's written as a lambda isn't looked into.** SENSOR is `row['p']`, and `classify({'p': 13})` gives
`None`. It's the script's own function, and is called by the only name that it has.
```python
to_kpa = lambda row: row.update(p=row['p'] * 10)
def classify(row):
    to_kpa(row)
    if row['p'] < 40: return "idle"
    elif row['p'] <= 120: return "open"
```
It's also missed when the lambda is inside `classify`. The same helper as a `def` gives `undecided`.

### For the owner to decide
I saw each of these. They look deliberate, or no rule covers them. The first four can exit with 0 though a reading is lost.
- **Other spellings of a sensor.** After `row['p'] = row['p'] * 10`, a chain on `row.p` is `complete`, though in pandas
  they're the same value. So is one on `self.p` after `Site.p = Site.p * 10` in a method of `Site`. README.md names neither.
- **Code that isn't plain to see.** `for step in STEPS: step(well)`, and `r = row` followed by `r *= 10`, leave a
  chain `complete`.
- **A `None` that counts as an answer.** `return kind` "always answers" if `kind` is a parameter whose default is `None`.
  So does `return kind.upper()` when `kind` was set to `None`, though that crashes.
- **Another `with` that swallows errors.** A function that ends in `with ignoring(KeyError): return table[p]`
  "always answers".
- **A sample that the rig can't be set to isn't marked.** `40 < p < 45` with a step of 5 gives 42.
- **False alarms.** `["hi" if p > 50 else "lo" for p in readings]` is `undecided`, because "the function changes p".
  A function that ends in `while 1:` "may drop readings". A chain inside an excused guard, as in
  `if p < 0: raise ValueError("very low" if p < -5 else "low")` on 0..120, is `never reached`, which is a finding.
- **Time.** A function with 300 separate blocks, each an `if` around an `if ...: return`, took 14 seconds with
  `--follow`, `--overlaps` and `--step`.
