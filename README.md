# Threshold Gap Finder

Scripts that classify wells by pressure, temperature and flow have their limits edited for years, until some readings
fall between two branches. This command finds those readings, and gives a sample of each gap that you can try. It also
finds the branches that no reading can reach, because an earlier branch takes them all.

You give it a Python script, the functions to check, and the range of each sensor. It only reads the script, with
Python's `ast` module in a sandbox, and never runs it.

## Checking a function
You need Stet, and Python 3.11 or later. Build the command from this folder:

    stet release -o out/gapfinder

If you move it, keep the whole `out/` folder together, since that holds the Python half. Now save this as `wells.py`:

```python
HIGH = 45

def classify(pressure, temperature):
    if pressure < 40:
        return "idle"
    elif pressure > HIGH and temperature <= 200:
        return "wet"
    elif pressure > HIGH:
        return "dry"
    elif pressure >= 2 * HIGH:
        return "vent"
```

Name the script, one or more functions (or `Class.method`), and each sensor's range:

    $ out/gapfinder wells.py classify --range pressure=0..120 --range temperature=0..350
    wells.py:4: classify: has gaps
      gap: 40 <= pressure <= 45
        sample: pressure=42, temperature=100
      unreachable line 10: pressure >= 2 * HIGH
        line 6 takes 90 <= pressure <= 120 and 0 <= temperature <= 200
        line 8 takes 90 <= pressure <= 120 and 200 < temperature <= 350

The report says that no branch handles a pressure from 40 to 45, such as 42. It also says that the branch on line 10
never runs, since lines 6 and 8 take all of its readings. A region leaves out the sensors that may be anywhere in their
ranges, so this gap is there at every temperature.

A *chain* is a series of conditions that are tried in turn, such as an `if` with its `elif`s. Each gets a verdict:

| Verdict | Meaning |
|-|-|
| `complete` | Every condition was interpreted, and every reading that gets to the chain is handled. |
| `has gaps` | Some readings fail every condition. |
| `passes on` | With `--follow`: some readings fail every condition, and are followed from there. |
| `undecided` | No gap is certain, but a condition couldn't be interpreted. |
| `never reached` | No reading in the ranges gets to the chain. |

Readings that only an uninterpreted condition could handle are listed as a `possible gap`, with no sample.

Every function, method and lambda inside a chosen function is checked too, on the whole of each range. It's reported
under a dotted name, such as `survey.grade` or `survey.<lambda>`, and can be chosen by it. A function that you name has
`no chain to check` if there's none anywhere inside it.

Without `--follow`, the exit code is 0 if every chain is complete and every branch can be reached. It's 1 if not, or if
a function has no chain to check. It's 2 if the check couldn't be made.

The command takes these options:

| Option | Meaning |
|-|-|
| `-r`, `--range NAME=LOW..HIGH` | A sensor, named as in the code: `flow`, `well.flow` or `row['flow']`. Both limits are included, unless there's a `<` on that side, as in `'flow=0<..<90'`. |
| `--step NAME=STEP` | Give that sensor's samples in multiples of STEP, as below. Each sensor may have one. |
| `--ignore-else` | Count the readings that fall to an `else` as gaps. |
| `--overlaps` | Also list what earlier branches steal from a branch that can still be reached. |
| `--follow` | Follow each reading to the function's answer, as below. It can't be used with `--ignore-else`. |

## Samples for a test rig
If a dial moves in fixed steps, add its step, as in `--step pressure=0.5`. The sample of a gap or of a dropped region
then has the multiple that's nearest to halfway between the region's limits, or the range's if the region leaves the
sensor out. A tie goes to the lower. Multiples count from zero and are decimal, so three steps of 0.1 are 0.3.

A sample always stays in its region, so only the multiples in the region count. If there's none, the sensor keeps the
value that it has with no step, and the rig can't be set to it. The report doesn't mark such a sample.

| Region | Step | Sample |
|-|-|-|
| `40 <= pressure <= 45` | 0.5 | 42.5 |
| `40 <= pressure <= 45` | 5 | 40 |
| `40 < pressure <= 45` | 5 | 45 |
| `40 < pressure < 45` | 5 | 42 |

NAME is written exactly as in a `--range`. STEP is from 0.000001 to 1000000, in digits with at most six decimals.

## Following readings
A guard that raises, a lone warning and a default that's overridden all have gaps, though no reading is lost.
`--follow` says which readings get no answer. Put this in `wells.py`:

```python
def classify(pressure):
    if pressure < 0:
        raise ValueError("bad reading")
    elif pressure > 100:
        return None
    kind = None
    if pressure < 40:
        kind = "idle"
    elif pressure > 45:
        kind = "open"
    return kind
```

Then add `--follow` to the command:

    $ out/gapfinder wells.py classify --range pressure=0..120 --follow
    wells.py:2: classify: passes on
    wells.py:7: classify: passes on
    wells.py:1: classify: drops readings
      dropped at line 5: 100 < pressure <= 120
        sample: pressure=110
      dropped at line 11: 40 <= pressure <= 45
        sample: pressure=42

A function is followed if it has a chain of its own, returns something other than `None`, and doesn't yield. A lambda
returns its body. It **drops** a reading if it runs off its end, meets a bare `return`, or returns `None` or a local
variable that's unset or was last set to `None`. Conditional expressions are followed, whether returned or assigned.
Any other returned value is an answer, and so is a `raise` or an exit that leaves the function.

A condition that can't be interpreted may go either way, and a loop may run any number of laps, though a `while True:`
or a `while 1:` never ends by its test. A handler may be entered from any point in its `try`. A `with` on a call named
`suppress` is read as a `try` whose handler does nothing. Any other `with` is plain code, though it may swallow a `raise`
or an exit written inside it. A reading that only may be dropped at a place is listed as `possibly dropped`, with no sample.

| Verdict | Meaning | Exit code |
|-|-|-|
| `drops readings` | Some reading is sure to be dropped at one place. | 1 |
| `may drop readings` | Some are possibly dropped. | 1 |
| `always answers` | None is dropped. | 0, unless there's another finding |

Two things are no findings in a followed function:
- **A chain that passes on** lists no gaps. A chain outside any loop passes on if its last branch is an `if` of its own,
  not an `elif`, and assigns nothing. A warning is such a branch, whether it's alone or directly after a guard. A chain
  outside any loop also passes on if each branch holds a `return`, a `raise`, an exit, or an assignment to a local
  variable that's returned by itself and isn't a parameter. It's still `undecided` if a condition can't be interpreted.
- **An unreachable guard** isn't listed, if it's an `else` or no reading in the ranges satisfies it. A guard is a branch
  that ends in a `raise` or an exit.

## What it understands
- **A chain** is an `if` with any `elif`s and `else`, a run of `if ...: return`, or an `a if ... else b`, even inside a
  larger expression. A nested chain is checked on the readings that get to it. `sys.exit()`, `exit()` and `quit()` count
  as a `raise`, unless the script may give those names another meaning.
- **A condition** compares a sensor with limits, by `<`, `<=`, `>`, `>=`, `==`, `!=` or `in (1, 2)`. Comparisons may be
  joined by `and`, `or` and `not`, or written as in `0 < flow <= 5`.
- **A limit** is a number, infinity, a name that the module, the function or one around it sets just once, or arithmetic
  on those.

Any other condition is reported as one that it can't interpret. So is one whose sensor may be changed by the function, or
by a helper that it calls. [NOTES.md](NOTES.md) has the details.

## Known limits
### It can exit with 0 though a reading is lost
Check such code by hand.
- A limit that's set through the script's own module, as by `__main__.HIGH = 50`, is taken to keep its old value.
- If a function is replaced by an assignment, as in `classify = newer`, only its `def` is checked.
- With `--follow`, two lone `if`s that act, such as `if p < 40: valve.close()` and `if p > 45: valve.vent()`, pass as
  warnings, though nothing is done between their limits.
- Code that isn't in plain sight is taken to change no sensor and no limit. If it does change one, a chain that drops
  readings can be called complete, and a branch that's taken can be called unreachable.
  - The command doesn't look into imported code, or into a function that's called under another name, as in
    `for step in STEPS: step(well)`. Merely giving `well` to such a call doesn't make a chain on `well.p` undecided.
  - It loses track of a `well` that one helper stores and another changes, unless it's stored by a plain assignment,
    `append` or `add`.
  - A change to `Well.p` isn't taken to change `well.p`, since nothing says that `well` is a `Well`.
- A function that "always answers" may still give `None` from a call, an attribute, an item, a parameter, a global or
  `a or b`, whether that's returned directly or through a variable.
- Outside a `try`, `--follow` doesn't see an error that isn't written as a `raise`. So it misses a use of an unset
  variable, such as `return kind.upper()`.
- Only a `with` on a call named `suppress` is taken to swallow such an error. So a function that ends in
  `with ignoring(KeyError): return table[pressure]` "always answers", though it can give `None`. And a reading that's
  listed as `dropped` inside such a block may get a value from the code after it.

### It can raise a false alarm
- Any use of `sys.__stderr__` or the like stops `sys.exit` from counting as an exit.
- A chain inside a guard that `--follow` excuses is `never reached`, which is a finding.
- A property's setter has "no chain to check", even if its getter is complete.
- A chain on a comprehension's own variable, as in `["hi" if p > 50 else "lo" for p in readings]`, is undecided.
- Sensors are taken to be independent, even if one is worked out from another, as by `kpa = bar * 100`. So a report may
  list readings that never occur together.
- `if kind is None` isn't interpreted, so a function that fills in a default that way "may drop readings".
- A write to something near a sensor, even to a copy, may be taken to change it.

### Some things are left out
- A conditional expression inside a condition isn't checked, though the chain around it is undecided.
- `window[-1]` can't have a range.
- A function whose name has the micro sign, such as `grade_µs`, isn't found.

### Some shapes are slow
A chain that ends in a default, and in which no two branches share a sensor, takes well under a second for 30 wells, with
or without `--follow`. Its unreachable branches are still listed.

```python
def trip(row):
    if row.p1 > 100 and row.t1 > 300 and row.q1 < 5: return 'well 1'
    if row.p2 > 100 and row.t2 > 300 and row.q2 < 5: return 'well 2'
    return 'ok'
```

Other shapes may be slow. Each such rule can more than triple the time and memory, so that twelve take half a minute and
2 GB. That goes for:
- A chain with no default, or with `--ignore-else`, and one whose branches share many sensors.
- A report with thousands of regions to list. `--overlaps` gives one, and so does a late branch that drops its
  readings, or whose readings are all stolen.
- A later chain, if only some of the rules before it leave the function.
- `--follow` on a function that may drop readings, if the branches go on to different places. For example, some return,
  while others go round a loop or raise to a handler.

Time and memory also double with each sensor that has a hole cut in the middle of its range, as by
`a != 999 and b != 999`. Twenty such sensors take about 8 seconds and 2 GB. On 1,000 branches that overlap in three
sensors, `--follow` takes about 10 to 20 seconds, which is 3 to 6 times as long as without it.

## What's proved
The command reads your script, works out its findings, and prints them. Only the middle part is proved, for any
conditions, ranges and steps, and however many sensors there are. So each rule below holds of the script as the command
has read it.

Reading it is only tested. That includes telling `>` from `>=`, working out a limit's value and which readings get to a
chain, and noticing that a condition can't be interpreted or that a sensor changes. A mistake there can give a wrong
"complete" or "always answers". [Known limits](#known-limits) lists the cases that have been found.

**Chains**
- Nothing is rounded. A range or a gap includes or excludes each of its limits exactly.
- The gaps are exactly the readings in range that may get to the chain and fail all of its conditions. A chain that
  passes its readings on has none.
- Each sample is in its gap and in range, and fails all of the chain's conditions.
- A chain is complete only if every condition was interpreted, and every reading that gets to it is handled.
- A branch is unreachable just when no reading could enter it, however the uninterpreted conditions turn out.
- However they turn out, a reading that gets to a chain and takes no branch is in a gap or a possible gap, or is passed on.
- "Line 6 takes" lists exactly the later branch's readings that line 6 is the first to be sure to accept.

**Options**
- `--follow` works from a map of the ways through a function. Each place lists exactly the readings that some way on
  that map drops there. They're `dropped`, and not `possibly dropped`, just when no way ends anywhere else with them. So
  they and their samples are in range, and no way gives them an answer. Drawing the map is only tested.
- `--step` doesn't change which readings are in gaps or are dropped, or whether there's a finding. That the printed
  regions and verdicts stay the same is only tested.
- `--ignore-else` takes the `else` out of each of a function's chains, and changes nothing else.

**Findings**

A function in the report has no finding just when all of these hold:
- It has a chain, and each of its chains is complete or passes on.
- Each branch can be reached, or is an unreachable guard that `--follow` excuses.
- If it's followed, it can't drop a reading.

Which functions are reported or followed, which chains pass on, and which branches are guards is only tested.

It isn't proved that the command never crashes.

## What's checked as it runs
- The command can read only the script that it's given, and can write no file. Python runs in a
  sandbox, with only the system's libraries.
- A comparison has to be about a sensor that has a range, and its limit can't be NaN.
- A step's multiple goes into a sample only after a check that it's in the region.

## What's only tested
Everything on the Python side is only tested. That side finds functions and their chains, works out which readings get to
them, tells an exit from a call that comes back, works out limits, converts conditions, notices that a sensor changes, and
draws the map for `--follow`. That it never runs the script is only tested too. So are parsing ranges and steps, matching
each to its sensor, finding a step's nearest multiple, acting on the options, printing and the exit code.

The `.tests` files in src/ have written-out cases. The scripts in test/ run the built command on thousands of random
functions, and compare its reports with what Python does when it runs them. They check `--follow` against a slow model
too, and `--step` against exact fractions. Others run chains of about 1,000 branches and functions with 30 wells, since no
speed is proved. Each script begins by saying what it checks.

Some things have only written-out cases: `match` statements, repeated definitions, the rarer ways to set a name, a well
that one helper stores for another, and for `--follow`, passing on, guards, `:=` and `nonlocal`.

## Working on it
src/scripts.py and src/reader/ turn a script into chains and maps, and their tests are in src/scripts.tests and
src/reader_tests/. src/chains.stet and src/flows.stet work out the findings, and src/report.stet words them. These two
commands check a change:

    stet prove --thorough
    stet test --thorough --scripts
