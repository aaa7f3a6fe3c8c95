# Notes

## Open questions
- A helper's `row.notes[key] = 0`, or `rows.sort()` before `for row in rows`, has always made a chain on `row['p']`
  undecided, though neither changes it. Those reports stay as they are, and so does the `complete` of a chain on `row.p`.
  Should these false alarms go?

## Rules that must always hold
1. Whether a limit itself is included is respected exactly.
2. Every sample for a gap is within my ranges, and fails all of the chain's conditions.
3. A chain with a condition that the command can't interpret is never called complete.
4. No gap is missed, however many wells there are: a reading that fails every condition is in a reported gap, unless
   `--follow` passes it on.
5. A branch that some reading can reach is never called unreachable, however many wells there are.
6. My script is only read. It's never run or changed.
7. A run never exits with 0 if a chain anywhere inside a chosen function has a gap, an unreachable
   branch or a condition that can't be interpreted. The only exceptions are those of `--follow`: a chain that
   passes its readings on, and a guard that's an `else` or that no reading in the ranges satisfies.
8. A limit is never taken from the module when an enclosing function hides that name.
9. A call that may come back never keeps a reading from a later chain.
10. A reading that a followed function drops is always listed, as dropped or possibly dropped, and the exit
    code is then 1.
11. A reading listed as `dropped`, its sample included, is within my ranges and never gets a value back.
12. Nothing that `--follow` adds or excuses shows in a report without it.
13. A step changes nothing but samples: regions, verdicts and the exit code are the same without it.
14. A chain is never called complete if its function, or a helper in my script that it calls by name, changes its
    sensor in plain sight.

Rules 10 and 11 have one limit: a `with` on anything but a call named `suppress` is taken to swallow only a `raise` or
an exit that's written inside it.

## Other rules
- A reading is any finite Python float in its range. So `p <= 10` followed by `p >= 11` leaves a gap.
- A partial overlap, as of `p < 10` and then `p < 20`, is no finding. A branch that's left with no readings is one.
- An `else` handles its readings, even if it only raises an error, unless `--ignore-else` is given.
- A nested chain has its own verdict. Either it or the chain around it can make the exit code 1.
- An `if` continues the chain just before it only if every branch so far ends in `return`, `raise`,
  `break` or `continue`, or in an `if` and `else` whose branches all do. Any other `if` starts a
  chain, so a lone `if` with no `else` can have gaps.
- Directly after such branches, the `return` of a value acts as an `else`. A `raise`, a
  `return None` or any other statement there doesn't.
- A statement that only calls `sys.exit`, an `exit` imported from `sys`, or Python's own `exit` or `quit`,
  counts as a `raise` in every rule. An import may give it any name.
- It's an ordinary call if the script may give that name another meaning there: by binding it in any other
  way, by an `import *` that no import of the name is sure to follow, by writing to `sys.exit` or naming it in a
  string, by handing the module on (`setattr(sys, ...)`, `s = sys`), or by `exec`, `eval`, `globals()` or the like.
- An `else` that holds only an `if` is an `elif`.
- An `else` that no reading reaches is an unreachable branch.
- A gap belongs to its chain, even if code further on deals with those readings, unless `--follow` passes them on.
- Where it can't be told whether a reading gets to a chain, it's taken to. So every reading that gets
  to a loop, a `try`, a `with` or a class is taken to get to each of its blocks, and past it.
- An `assert` and a `while`'s test keep no readings out, so a gap may be reported that no run gets to.
- A comparison isn't interpreted if the function sets its sensor more than once (a parameter, a bare
  annotation and a `global` or `nonlocal` line each count as once), or sets it only later.
- The variables of inner functions, lambdas, comprehensions and classes are their own, as in Python, in a helper too. So
  one with a sensor's name doesn't change it, though `nonlocal` or a comprehension's `:=` may. One with a limit's name
  still keeps that limit from being a constant in the function around it.
- An inner function or a lambda that's handed on, and not only called by name, may be given what its parameter hides.
- A comparison of a comprehension's variable isn't interpreted if it's written before the `for`, or if the function
  sets another variable of that name, or has read one.
- Nor is it if the function may change the sensor as an attribute or an item, anywhere: by assigning
  to it, by `del`, `|=`, `setattr` or `delattr`, through `vars` or `__dict__`, or by a method of a list,
  a deque or a dict, such as `pop`, `sort` or `update`. Spellings such as `list.sort(row)` and
  `object.__setattr__(well, 'p', 0)` count too. `del row[0]` changes every item of `row`.
- `self.p = read()` is a change, and not a new reading.
- Whatever changes one of `row.p` and `row['p']` changes the other, at any step on the way to a sensor. So `row[key] = 0`
  changes every attribute of `row`. Each spelling still needs its own range.
- `append` and `extend` may change every numbered item of what they're called on. So may a `+=` under another name, if
  it adds a list or a tuple that's written out, or if that name was simply given the object, as by `w = window`.
- A write to `row.loc[KEY]` or `row.at[KEY]` counts as one to `row[KEY]`, and one to an item of `row.iloc` or
  `row.iat` may change every item of `row`. A sensor such as `row.loc['p']` is changed by what changes `row['p']`.
- A change counts through another name, as in `for w in (well, spare): w.p = 0`. A name may
  stand for anything that went into its value, so after `w = copy(well)`, `w.p = 0` counts as changing
  `well.p`. Two parameters or globals are taken to be different objects.
- An `append`, an `extend` or a write under the other spelling doesn't count if it's plainly to something in or around
  the sensor's holder. So a helper's `self.counts[kind] += 1` leaves `self.p` alone, and so does `wells.sort()` before
  `for well in wells`. But an assignment such as `wells['p'] = 0` counts, since that may be a table's column.
- So does a change, to a global sensor too, by any of the script's functions, methods or classes
  that the function calls by name, directly or not, or through what one returns. A call stands for every
  definition of that name, and for the constructors of a class's bases.
- A lambda is a helper too: under a name that it's assigned to, where it's called as it's written, and where it's written
  in a call of `map`, `filter`, `sorted`, `sort`, `min` or `max`, which may give it anything else in that call.
- What a function imports for itself may be what any other import of the same thing gives, under whatever name.
- A class method's `cls` is what it's called on. If that may be an instance, it's the method's own class too.
- A change to `Well.p` is one to the `p` of its heirs, and to `cls.p` and `self.p` in their methods. In those, one to
  `cls.p` or `type(self).p` is one to `Well.p`. No other name, such as `well`, is taken to be an instance of `Well`.
- Imported names, parameters' defaults, class attributes, names that any function declares `global`,
  and names set in a branch or before an `import *` aren't constants. Nor is a local before it's set, or
  a global such as `__HIGH` in a method.
- No global is a constant if the script uses `exec`, `globals()` or `sys.modules[__name__]`, or `vars()`
  or `locals()` at its top level, other than to look up one name. If the chosen function or a helper
  of it does so, a sensor is interpreted only if it's a parameter itself, as `p` is and `well.p` isn't.
- NaN, and an int that no float equals, aren't interpreted as limits.
- A bare sensor, as in `if flow:`, means `flow != 0`.
- The cases of a `match` statement are never interpreted.
- Sensors are taken to be independent.
- Any other code isn't plain to see, and is taken to change no sensor and no limit. That goes for imported code,
  properties, decorators, `__enter__`, a helper that's called under another name, a global that holds another
  (`WELLS = [well]`), an object that one helper leaves for the next by anything but a plain assignment, `append` or
  `add`, and an array's `*=` under another name. Merely giving `well` to a call doesn't make a chain undecided.
- If a name is defined twice, both definitions are checked.
- The chains of the functions, methods and lambdas inside a chosen function follow its own, in the order
  that the definitions are written. One that's chosen twice is reported once, at the first place.
  A function's own defaults and decorators aren't inside it.
- A chain in the body of an inner class, or in a default or a decorator of an inner definition, belongs to the
  function that it runs in.
- "No chain to check" is said only of a function that I named, when neither it nor anything inside it
  has a chain.
- A name from an enclosing function hides the module's, as in Python. It's interpreted only if it would be
  in that function, where the inner one is defined, and the inner one doesn't change it.
- What an enclosing function may change is changed for an inner one too, even in a global, unless the
  sensor comes from the inner one's own parameter.
- A range's limits have to be finite, and mean what they would in Python. One with a point or an exponent
  is the nearest float, and one without is exact.
- A script that's nested too deeply for Python's parser, or for its recursion limit, is refused.

## Other rules of `--follow`
- A reading that's sure to be dropped, but at either of two places, is only possibly dropped at each.
- A variable is set to `None` by any assignment of a `None` that's written out, as in `kind, count = None, 0` or
  `(kind := None)`, or of another local variable that's `None` or unset. `del` unsets it, and so does the end
  of its `except ... as`. A `+=` gives no value to one that has none.
- A parameter starts with a value, even if its default is `None`. A global, or a variable of an enclosing
  function, is always an answer.
- What an inner function sets through `nonlocal`, or a comprehension through `:=`, may be set at any time.
- Where a loop sets a sensor, as in `for pressure in pressures`, earlier laps may have had any readings. The
  one that's answered or dropped is the last that was read.
- A `raise` in a `try` may go to any handler, whatever its type, or to none unless there's a bare `except:`.
  A `finally` may be entered from any point too.
- An error that isn't written as a `raise` or an exit, such as a failed `assert`, is no answer.
- An exit counts inside a larger expression too, as in `is_sound or sys.exit()`.
- A variable is returned by itself in `return kind`, and in `return kind if ... else other`.
- For passing readings on, an assignment is `=`, `:=`, `+=` or the like, or the target of a `for` or a `with`.
  One to an attribute or an item keeps a lone `if` from passing on. What's in an inner definition doesn't count.
- A chain's last `if` assigns something if its condition does, by `:=`. What the earlier branches assign doesn't
  count against it.
- `while 1:` counts as `while True:` does, in every rule. Any other loop may end by its test.
- A loop's `else` is outside that loop. That of a `while True:` is never run.
- A reading that goes round a `while True:` forever isn't dropped. A chain after that loop is still checked.
- A call is named `suppress` if that's its last name, as in `contextlib.suppress(...)`, wherever it comes from.
  Its handler isn't a bare `except:`, and its `try` holds the later items of the same `with`.

## Other rules of `--step`
- Halfway is between the limits as the report prints them, whether or not they're included.
- A multiple stands for the float that's nearest to it, as it would in Python. That float has to be in the region.
- A sample whose region has no multiple of its step isn't marked.
- A STEP's point needs a digit on each side, so `.5` and `5.` are refused. So are a sign, an exponent and a space.
- `row["p"]` isn't the NAME of a range for `row['p']`. Spaces around a range's name may be left out.
