# Notes

## Rules that must always hold
1. Whether a limit itself is included is respected exactly.
2. Every sample for a gap is within my ranges, and fails all of the chain's conditions.
3. A chain with a condition that the command can't interpret is never called complete.
4. No gap is missed, however many wells there are: a reading that fails every condition is in a reported gap, unless
   `--follow` passes it on.
5. A branch that some reading can reach is never called unreachable, however many wells there are.
6. My script is only read. It's never run or changed.
7. A run never exits with 0 if a chain anywhere inside a chosen function has a gap, an unreachable
   branch or a condition that can't be interpreted. The only exceptions are those of `--follow`: a chain that
   passes its readings on, and a guard that's an `else` or that no reading in the ranges satisfies.
8. A limit is never taken from the module when an enclosing function hides that name.
9. A call that may come back never keeps a reading from a later chain.
10. A reading that a followed function drops is always listed, as dropped or possibly dropped, and the exit
    code is then 1.
11. A reading listed as `dropped`, its sample included, is within my ranges and never gets a value back.
12. Nothing that `--follow` adds or excuses shows in a report without it.
13. A step changes nothing but samples: regions, verdicts and the exit code are the same without it.
14. A chain is never called complete if its function, or a helper in my script that it calls by name, changes its
    sensor in plain sight.

Rules 10 and 11 have one limit: a `with` on anything but a call named `suppress` is taken to swallow only a `raise` or
an exit that's written inside it.

## Other rules
SPEC.md and README.md give the main rules. These are the rest.

### Readings and ranges
- A reading is any finite Python float in its range. So `p <= 10` followed by `p >= 11` leaves a gap.
- A range's limits have to be finite, and mean what they would in Python. One with a point or an exponent is the nearest
  float, and one without is exact.

### Functions
- If a name is defined twice, both definitions are checked.
- The chains of the functions, methods and lambdas inside a chosen function follow its own, in the order that the
  definitions are written. One that's chosen twice is reported once, at the first place.
- A chain in the body of an inner class, or in a default or a decorator of an inner definition, belongs to the function
  that it runs in. So a function's own defaults and decorators aren't inside it.
- A script that's nested too deeply for Python's parser, or for its recursion limit, is refused.

### Chains
- An `if` continues the chain just before it only if every branch so far ends in `return`, `raise`, `break` or
  `continue`, or in an `if` and `else` whose branches all do. Any other `if` starts a chain, so a lone `if` can have gaps.
  Directly after such branches, the `return` of a value acts as an `else`, but a `raise`, a `return None` or any other
  statement doesn't.
- An `else` handles its readings, even if it only raises an error. One that holds only an `if` is an `elif`.
- A branch that's left with no readings is unreachable, and that goes for an `else` too. A partial overlap, as of `p < 10`
  and then `p < 20`, is no finding.
- Each chain, even a nested one, has its own verdict and its own gaps, whatever the code further on does with those
  readings.
- Where it can't be told whether a reading gets to a chain, it's taken to. So every reading that gets to a loop, a `try`,
  a `with` or a class is taken to get to each of its blocks, and past it. Nor does an `assert` or a `while`'s test keep
  any out.
- An exit is a statement that only calls `sys.exit`, an `exit` imported from `sys`, or Python's own `exit` or `quit`, under
  any name that an import gives it. It's an ordinary call if the script may give that name another meaning there: by
  binding it in any other way, by an `import *` that no import of the name is sure to follow, by writing to `sys.exit` or
  naming it in a string, by handing the module on (`setattr(sys, ...)`, `s = sys`), or by `exec`, `eval`, `globals()` or
  the like.

### Conditions and limits
- A bare sensor, as in `if flow:`, means `flow != 0`.
- The cases of a `match` statement are never interpreted, and nor is a limit that's NaN or an int that no float equals.
- These aren't constants:
  - Imported names, parameters' defaults, class attributes, and a global such as `__HIGH` in a method.
  - A name that's set in a branch or before an `import *`, or that any function declares `global`.
  - A local before it's set.
  - In a function, a name that an inner function, a lambda, a comprehension or a class uses for a variable of its own.
    The same goes for a global that a comprehension at the top level reuses.
  - Any global, if the script uses `exec`, `globals()` or `sys.modules[__name__]`, or `vars()` or `locals()` at its top
    level, other than to look up one name.
- A name from an enclosing function hides the module's, as in Python. It's interpreted only if it would be in that
  function, where the inner one is defined, and the inner one doesn't change it.
- A comparison of a comprehension's variable isn't interpreted if it's written before the `for`, or if the function sets
  another variable of that name, or has read one.

### What changes a sensor
A comparison isn't interpreted if its function or a helper may change the sensor, anywhere and under any name. What an
enclosing function may change counts too, even in a global, unless the sensor comes from the inner one's own parameter.

- **A variable** is changed if it's set more than once, or only later. A parameter, a bare annotation and a `global` or
  `nonlocal` line each count as once. Variables are told apart as in Python, in a helper too, so an inner one with a
  sensor's name is no change, though `nonlocal` or a comprehension's `:=` may be. Code that may set any global, as `exec`
  can, changes every sensor that isn't itself a parameter, as `p` is and `well.p` isn't.
- **An attribute or an item** is changed by a write to any step on the way to it.
  - A write is an assignment (even `self.p = read()`), `del`, `|=`, `setattr`, `delattr`, or a method of a list, a deque or
    a dict, such as `pop`, `sort` or `update`. It may go through `vars` or `__dict__`, or be spelled as in `list.sort(row)`
    and `object.__setattr__(well, 'p', 0)`.
  - `row.p`, `row['p']`, `row.loc['p']` and `row.at['p']` are one value, though each spelling needs its own range.
    `row[key] = 0`, `del row[0]` and a write through `row.iloc` or `row.iat` may change every item, and so every attribute.
  - `append` and `extend` may change every numbered item, even of a plain list, since a full rolling window pushes its
    oldest reading out. So may a `+=` under another name, if it adds a list or a tuple that's written out, or if that name
    was simply given the object, as by `w = window`.
- **Another name** may stand for anything that went into its value, as in `for w in (well, spare)` or `w = copy(well)`.
  - Two parameters or globals are taken to be different objects, but any two imports of the same thing may be one.
  - An inner function or a lambda that's handed on, and not only called by name, may be given what its parameter hides.
  - A class method's `cls` is what it's called on. If that may be an instance, it's the method's own class too.
  - A change to `Well.p` is one to the `p` of its heirs, and to `cls.p` and `self.p` in their methods. In those, one to
    `cls.p` or `type(self).p` is one to `Well.p`. No other name is taken to be an instance of `Well`.
- **A write that's plainly to another object,** in or around the sensor's holder, doesn't count if it's an `append`, an
  `extend` or a write under the other spelling. So a helper's `self.counts[kind] += 1` leaves `self.p` alone, and
  `wells.sort()` before `for well in wells` leaves `well.p` alone. Under the same spelling it counts, so those two would
  change `self['p']` and `well['p']`. An assignment such as `wells['p'] = 0` counts too, since that may be a table's column.
- **A helper** is any of the script's functions, methods or classes that the function calls by name, directly or not. Its
  changes count, to a global sensor too, and so do those made through what it returns. A call stands for every definition
  of that name, and for the constructors of a class's bases. A lambda is a helper under a name that it's assigned to, where
  it's called as it's written, and where it's written in a call of `map`, `filter`, `sorted`, `sort`, `min` or `max`, which
  may give it anything else in that call.
- **Nothing else** is in plain sight. Besides what README.md names, that leaves out properties, decorators, `__enter__`, a
  global that holds another (`WELLS = [well]`), and an array's `*=` under another name.

### `--follow`
- A reading that's sure to be dropped, but at either of two places, is only possibly dropped at each.
- A variable is set to `None` by any assignment of a `None` that's written out, as in `kind, count = None, 0` or
  `(kind := None)`, or of another local variable that's `None` or unset. `del` unsets it, and so does the end of its
  `except ... as`. A `+=` gives no value to one that has none.
- A parameter starts with a value, even if its default is `None`. A variable of an enclosing function is always an answer.
- What an inner function sets through `nonlocal`, or a comprehension through `:=`, may be set at any time.
- Where a loop sets a sensor, as in `for pressure in pressures`, earlier laps may have had any readings. The one that's
  answered or dropped is the last that was read.
- A loop's `else` is outside that loop, and that of a `while True:` is never run. A reading that goes round such a loop
  forever isn't dropped, but a chain after the loop is checked like any other.
- A `raise` in a `try` may go to any handler, whatever its type, or to none unless there's a bare `except:`. A `finally`
  may be entered from any point too.
- An exit counts inside a larger expression too, as in `is_sound or sys.exit()`. An error that isn't written as a `raise`
  or an exit, such as a failed `assert`, is no answer.
- A call is named `suppress` if that's its last name, as in `contextlib.suppress(...)`, wherever it comes from. Its handler
  isn't a bare `except:`, and its `try` holds the later items of the same `with`.
- For passing readings on:
  - A variable is returned by itself in `return kind`, and in `return kind if ... else other`.
  - An assignment is `=`, `:=`, `+=` or the like, or the target of a `for` or a `with`, outside any inner definition.
  - A chain's last `if` assigns something even if it's to an attribute or an item, or by a `:=` in its condition. What the
    earlier branches assign doesn't count against it.

### `--step`
- Halfway is between the limits as the report prints them, whether or not they're included.
- A multiple stands for the float that's nearest to it, as it would in Python. That float has to be in the region.
- A STEP's point needs a digit on each side, so `.5` and `5.` are refused. So are a sign, an exponent and a space.
- `row["p"]` isn't the NAME of a range for `row['p']`. Spaces around a range's name may be left out.
