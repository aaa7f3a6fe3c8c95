# Threshold Gap Finder

Reads Python functions that classify sensor readings. It reports the readings that no branch
handles, with a sample for each gap, and the branches that no reading can reach. The script is
parsed by Python's `ast` module, in a sandbox, and is never run.

## Building
With Python 3.11 or later installed:

    stet release -o out/gapfinder

Keep the whole `out/` folder together, since it holds the Python half.

## Using it
Given this `wells.py`:

```python
HIGH = 45

def classify(pressure, temperature):
    if pressure < 40:
        return "idle"
    elif pressure > HIGH and temperature <= 200:
        return "wet"
    elif pressure > HIGH:
        return "dry"
    elif pressure >= 2 * HIGH:
        return "vent"
```

name the script, one or more functions (or `Class.method`), and each sensor's range:

    $ out/gapfinder wells.py classify --range pressure=0..120 --range temperature=0..350
    wells.py:4: classify: has gaps
      gap: 40 <= pressure <= 45
        sample: pressure=42, temperature=100
      unreachable line 10: pressure >= 2 * HIGH
        line 6 takes 90 <= pressure <= 120 and 0 <= temperature <= 200
        line 8 takes 90 <= pressure <= 120 and 200 < temperature <= 350

A region leaves out the sensors that may be anywhere in their ranges.

Every function, method and lambda inside a chosen function is checked too, on the whole of each range.
It's reported under a dotted name, such as `survey.grade` or `survey.<lambda>`, and can be chosen by it.

| Option | Meaning |
|-|-|
| `-r`, `--range NAME=LOW..HIGH` | A sensor, named as in the code: `flow`, `well.flow` or `row['flow']`. Both limits are included, unless there's a `<` on that side, as in `'flow=0<..<90'`. |
| `--step NAME=STEP` | Give that sensor's samples in multiples of STEP, as below. Each sensor may have one. |
| `--ignore-else` | Count the readings that fall to an `else` as gaps. |
| `--overlaps` | Also list what earlier branches steal from a branch that can still be reached. |
| `--follow` | Follow each reading to the function's answer, as below. It can't be used with `--ignore-else`. |

| Verdict | Meaning |
|-|-|
| `complete` | Every condition was interpreted, and every reading that gets to the chain is handled. |
| `has gaps` | Some readings fail every condition. |
| `passes on` | With `--follow`: some readings fail every condition, and are followed from there. |
| `undecided` | No gap is certain, but a condition couldn't be interpreted. |
| `never reached` | No reading in the ranges gets to the chain. |

Readings that only an uninterpreted condition could handle are listed as a `possible gap`, with no
sample. Without `--follow`, the exit code is 0 if every chain is complete and every branch reachable, 1 if not
or if a named function has no chain anywhere inside it, and 2 if the check couldn't be made.

## Samples for a test rig
If a dial moves in fixed steps, add its step, as in `--step pressure=0.5`. The sample of a gap or of a dropped region
then has the multiple that's nearest to halfway between the region's limits, or the range's if the region leaves the
sensor out. A tie goes to the lower. Multiples count from zero and are decimal, so three steps of 0.1 are 0.3.

A sample always stays in its region, so only the multiples in the region count. If there's none, the sensor keeps the
value that it has with no step, and the rig can't be set to it.

| Region | Step | Sample |
|-|-|-|
| `40 <= pressure <= 45` | 0.5 | 42.5 |
| `40 <= pressure <= 45` | 5 | 40 |
| `40 < pressure <= 45` | 5 | 45 |
| `40 < pressure < 45` | 5 | 42 |

NAME is written exactly as in a `--range`. STEP is from 0.000001 to 1000000, in digits with at most six decimals.

## Following readings
A guard that raises, a lone warning and a default that's overridden all have gaps, though no reading is lost.
`--follow` says which readings get no answer. Given:

```python
def classify(pressure):
    if pressure < 0:
        raise ValueError("bad reading")
    elif pressure > 100:
        return None
    kind = None
    if pressure < 40:
        kind = "idle"
    elif pressure > 45:
        kind = "open"
    return kind
```

it prints:

    $ out/gapfinder wells.py classify --range pressure=0..120 --follow
    wells.py:2: classify: passes on
    wells.py:7: classify: passes on
    wells.py:1: classify: drops readings
      dropped at line 5: 100 < pressure <= 120
        sample: pressure=110
      dropped at line 11: 40 <= pressure <= 45
        sample: pressure=42

A function is followed if it has a chain of its own, returns something other than `None`, and doesn't yield. A lambda
returns its body. It **drops** a reading if it runs off its end, meets a bare `return`, or returns `None` or a local
variable that's unset or was last set to `None`. Conditional expressions are followed, whether returned or assigned.
Any other returned value is an answer, and so is a `raise` or an exit that leaves the function.

A condition that can't be interpreted may go either way, and a loop may run any number of laps, though a `while True:`
or a `while 1:` never ends by its test. A handler may be entered from any point in its `try`. A `with` on a call named
`suppress` is read as a `try` whose handler does nothing. Any other `with` is plain code, though it may swallow a `raise`
or an exit written inside it. A reading that only may be dropped at a place is listed as `possibly dropped`, with no sample.

| Verdict | Meaning | Exit code |
|-|-|-|
| `drops readings` | Some reading is sure to be dropped at one place. | 1 |
| `may drop readings` | Some are possibly dropped. | 1 |
| `always answers` | None is dropped. | 0, unless there's another finding |

Two things are no findings in a followed function:
- **A chain that passes on** lists no gaps. That's one outside any loop, if its last branch is an `if` of its own, not
  an `elif`, that assigns nothing. A warning is such a branch, whether it's alone or directly after a guard. A chain
  outside any loop also passes on if each branch holds a `return`, a `raise`, an exit, or an assignment to a local
  variable that's returned by itself and isn't a parameter. It's still `undecided` if a condition can't be interpreted.
- **An unreachable guard** isn't listed, if it's an `else` or no reading in the ranges satisfies it. A guard is a branch
  that ends in a `raise` or an exit.

## What it understands
- **Chains:** `if`/`elif`/`else`, runs of `if ...: return`, and `a if ... else b`, even inside a larger
  expression. A nested chain is checked on the readings that get to it. `sys.exit()`, `exit()` and
  `quit()` count as a `raise`, unless the script may give those names another meaning.
- **Conditions:** `<`, `<=`, `>`, `>=`, `==`, `!=` and `in (1, 2)` between a sensor and limits, joined
  by `and`, `or` and `not`, or written as `0 < flow <= 5`.
- **Limits:** numbers, infinity, names that the module, the function or one around it sets just once, and
  arithmetic on those.

Any other condition is reported as one that it can't interpret, and so is one whose sensor the function changes:
- Whatever changes one of `row.p` and `row['p']` changes the other. Each spelling still needs its own range.
- `append` and `extend` may change every numbered item of what they're called on, such as `window[0]`, since a full
  rolling window pushes its oldest reading out. This goes for a plain list too, as a script doesn't say which it has.
- A class method's write to `cls.p` changes `Well.p`, and the `cls.p` or `self.p` of that class's other methods.
- An inner function, a lambda or a comprehension may have a variable with the sensor's name, which is no change. A
  change from inside one, as by `nonlocal` or `:=`, still counts.

[NOTES.md](NOTES.md) has the details.

## How long it takes
A chain that ends in a default, and in which no two branches share a sensor, takes well under a second for 30 wells, with
or without `--follow`. Its unreachable branches are still listed.

```python
def trip(row):
    if row.p1 > 100 and row.t1 > 300 and row.q1 < 5: return 'well 1'
    if row.p2 > 100 and row.t2 > 300 and row.q2 < 5: return 'well 2'
    return 'ok'
```

Other shapes may be slow. Each such rule can more than triple the time and memory, so that twelve take half a minute and
2 GB. That goes for:
- A chain with no default, or with `--ignore-else`, and one whose branches share many sensors.
- A report with thousands of regions to list. `--overlaps` gives one, and so does a late branch that drops its
  readings, or whose readings are all stolen.
- A later chain, if only some of the rules before it leave the function.
- `--follow` on a function that may drop readings, if the branches go on to different places. For example, some return,
  while others go round a loop or raise to a handler.

Time and memory also double with each sensor that has a hole cut in the middle of its range, as by
`a != 999 and b != 999`. Twenty such sensors take about 8 seconds and 2 GB.

## What it can't see
Code that isn't plain to see is taken to change no sensor and no limit. The command follows calls of the
script's own functions by their names, but it doesn't look into imported code, or into a function that's called
under another name:

```python
for step in STEPS: step(well)
```

Merely giving `well` to a call like this doesn't make a chain on `well.p` undecided. So if a step does change
`well.p`, or a limit, the report can be wrong: a chain that drops readings can be called "complete", and a branch
that's taken can be called "unreachable". Check such code by hand.

The same goes for a `well` that one helper stores in an object and another changes there, unless it's stored as plainly
as by `self.well = well` or `self.wells.append(well)`. And a change to `Well.p` isn't taken to change `well.p`, since
nothing says that `well` is a `Well`.

"Always answers" doesn't mean that the answer is never `None`. A returned call may still give `None`, and so may an
attribute, an item, a parameter, a global or `a or b`, whether it's returned directly or through a variable. Nor does
`--follow` see an error that isn't written as a `raise`, outside a `try`. So it misses a use of an unset variable such as
`return kind.upper()`.

Only a `with` on a call named `suppress` is taken to swallow such an error. Any other may do so unseen, as your own
context manager or a `suppress` under another name can:

```python
with ignoring(KeyError):
    return table[pressure]
```

A function that ends like this "always answers", though it can give `None`. And a reading that's listed as `dropped`
inside such a block may get a value from the code after it. Check such code by hand.

## What's proved
The command reads your script, works out its findings, and prints them. Only the middle part is proved, for any
conditions, ranges and steps, and however many sensors there are. So each rule below holds of the script as the command
has read it.

Reading it is only tested. That includes telling `>` from `>=`, working out a limit's value and which readings get to a
chain, and noticing that a condition can't be interpreted or that a sensor changes. A mistake there can give a wrong
"complete" or "always answers". [REVIEWS.md](REVIEWS.md) has the cases that reviews have found.

**Chains**
- Nothing is rounded. A range or a gap includes or excludes each of its limits exactly.
- The gaps are exactly the readings in range that may get to the chain and fail all of its conditions. A chain that
  passes its readings on has none.
- Each sample is in its gap and in range, and fails all of the chain's conditions.
- A chain is complete only if every condition was interpreted, and every reading that gets to it is handled.
- A branch is unreachable just when no reading could enter it, however the uninterpreted conditions turn out.
- However they turn out, a reading that gets to a chain and takes no branch is in a gap or a possible gap, or is passed on.
- "Line 6 takes" lists exactly the later branch's readings that line 6 is the first to be sure to accept.

**Options**
- `--follow` works from a map of the ways through a function. Each place lists exactly the readings that some way on
  that map drops there. They're `dropped`, and not `possibly dropped`, just when no way ends anywhere else with them. So
  they and their samples are in range, and no way gives them an answer. Drawing the map is only tested.
- `--step` doesn't change which readings are in gaps or are dropped, or whether there's a finding. That the printed
  regions and verdicts stay the same is only tested.
- `--ignore-else` takes the `else` out of each of a function's chains, and changes nothing else.

**Findings**

A function in the report has no finding just when all of these hold:
- It has a chain, and each of its chains is complete or passes on.
- Each branch can be reached, or is an unreachable guard that `--follow` excuses.
- If it's followed, it can't drop a reading.

Which functions are reported or followed, which chains pass on, and which branches are guards is only tested.

It isn't proved that the command never crashes.

## What's checked as it runs
- The command can read only the script that it's given, and can write no file. Python runs in a
  sandbox, with only the system's libraries.
- A comparison has to be about a sensor that has a range, and its limit can't be NaN.
- A step's multiple goes into a sample only after a check that it's in the region.

## What's only tested
Everything on the Python side is only tested: finding functions and their chains, working out which
readings get to them, telling an exit from a call that comes back, resolving constants, converting
conditions, noticing that one can't be interpreted or that a sensor changes, tracing variables and the ways
through a function for `--follow`, and never running the script.
So are parsing ranges and steps, matching each to its sensor, finding a step's nearest multiple, acting on the options,
printing and the exit code.

`test/against_python.py` compares the printed reports on 600 random functions with what Python does when
it runs them, at every limit and the floats on both sides of it.
- It checks verdicts, gaps, samples, unreachable branches and who takes which readings, with
  `--overlaps`, `--ignore-else`, both and neither.
- The functions have `if` chains, conditional expressions, returned values, `raise`, exits, loops, `try`,
  `with` and classes. Their sensors are names, attributes or items, which some of them change.
- The match has to be exact, up to a function's first uninterpreted condition, or the end of its first
  block of a loop, a `try`, a `with` or a class. After that, and in a loop with no laps, a report may also cover
  readings that never get to the chain, but mustn't miss one that does.

`test/changed_sensors.py` runs 10,400 random functions that change something through a series of other names, helpers,
lambdas and imports. Some use a full deque, or a stand-in for a pandas row, with `loc`, `iloc` and both spellings of each
column. A chain whose sensor did change has to be undecided. One whose sensor can't has to be complete, unless it's an
inner function whose helpers use `super()`. `test/changed_limits.py` does the like for 200 scripts that may set a limit in
a roundabout way, and `test/changed_classes.py` for about 100 that change a class's attribute.

`test/reused_names.py` runs 2,000 random functions in which inner functions, lambdas, comprehensions and classes reuse a
sensor's name. A chain has to be undecided just when its sensor changed, or is declared `global` twice.

`test/inner_functions.py` runs 800 random functions with others inside them. Every chain has to be reported,
once and in order, and a limit or a sensor that's interpreted has to have the value that Python finds in it.
`test/exits.py` runs 300 scripts that may give `exit` another meaning. A call that comes back must keep no
reading from a later chain, and one that nothing has touched has to.

`test/following.py` checks `--follow` on 600 random functions with variables, loops, `while True:`, `while 1:`, `try`,
`with` and `suppress`. What's listed as dropped has to match a slow model exactly, and no run in Python may contradict it.
Passing on, guards, `:=` and `nonlocal` have only written-out cases.

`test/steps.py` runs 400 random functions with and without steps. Each sample has to match one that's worked out in exact
fractions, and every other line has to stay the same.

`match` statements, repeated definitions, and the other ways to set a name have only written-out cases.
`test/large.py` runs chains of about 1,000 branches, and 500 inner functions, in a few seconds at most, and
`test/many_sensors.py` runs functions with 30 sensors. On 1,000 branches that overlap in three sensors, `--follow` takes
about 10 to 20 seconds, which is 3 to 6 times as long as without it. `test/many_wells.py` checks the verdicts and
unreachable branches of 65 random chains with a rule for each of 30 wells, and gives each 10 seconds. No speed is proved.
