// These tests run the real main, and the real Python parser, on a simulated machine.
import server/scenarios { CommandResult, run_command, write_file }

const script = """
  def leaky(p, t):
      if p < 40:
          return "low"
      elif p > 45 and t <= 200:
          return "wet"
      elif p > 45:
          return "dry"

  def sound(p):
      if p < 40:
          return "low"
      elif p >= 40:
          return "high"
  """

fn with_tool(scene: fn()) {
  scenarios.run(main, autostart: false, files: [("w.py", script), ("bad.py", "def f(:")], scene)
}

fn refusal(message: Str) -> CommandResult {
  CommandResult { exit_code: 2, stderr: "gapfinder: {message}\n" }
}

// Runs the command on wells.py, which has this source.
fn expect_report(source: Str, arguments: Str, exit_code: u8, report: Str) {
  with_tool(() => {
    write_file("wells.py", source)
    expect run_command("wells.py {arguments}") == CommandResult { exit_code, stdout: "{report}\n" }
  })
}

// --- Exit codes and refusals ---

test "a complete chain exits with 0, and a gap in any function with 1" with scenarios {
  with_tool(() => {
    expect run_command("w.py sound -r p=0..120")
      == CommandResult { stdout: "w.py:10: sound: complete\n" }
    expect run_command("w.py leaky sound -r p=0..120 --range t=0..350") == CommandResult {
      exit_code: 1,
      stdout: """
        w.py:2: leaky: has gaps
          gap: 40 <= p <= 45
            sample: p=42, t=100
        w.py:10: sound: complete

        """,
    }
  })
}

test "a gap in either definition of a name exits with 1" with scenarios {
  with_tool(() => {
    (first, second) = each(("<", "<="), ("<=", "<"))
    write_file("f.py", "def f(p):\n if p {first} 9: pass\ndef f(p):\n if p {second} 9: pass")
    run = run_command("f.py f -r p=0..9")
    expect run.exit_code == 1
    expect run.stdout.count(": complete") == 1 and run.stdout.count("gap: p == 9") == 1
  })
}

test "control characters don't get to the terminal" with scenarios {
  with_tool(() => {
    write_file("w\u{1b}.py", script)
    run = run_command("w\u{1b}.py sound -r p=0..120")
    expect run.stdout.ends_with(".py:10: sound: complete\n") and not run.stdout.contains("\u{1b}")
  })
}

test "a check that can't be made exits with 2" with scenarios {
  with_tool(() => {
    expect run_command("x.py f -r p=0..1") == refusal("x.py: no such file or folder")
    expect run_command("bad.py f -r p=0..1") == refusal("bad.py: line 1: invalid syntax")
    expect run_command("w.py sound f -r p=0..1") == refusal("w.py has no function named f")
    expect run_command("w.py sound -r p=1..0") == refusal("--range p=1..0: it has no readings")
    expect run_command("w.py sound -r p=0..1 -r p=0..2")
      == refusal("--range p: that sensor already has a range")
    expect run_command("w.py sound -r 7=0..1")
      == refusal("--range 7: expected a name such as flow, well.flow or row['flow']")
    expect run_command(each("w.py sound", "w.py -r p=0..1")).exit_code == 2
  })
}

test "one misspelled function stops the whole report" with scenarios {
  with_tool(() => {
    write_file("wells.py", "def classify(p):\n    if p < 40: return \"idle\"\n")
    expect run_command("wells.py classify clasify -r p=0..120")
      == refusal("wells.py has no function named clasify")
  })
}

test "--follow can't be used with --ignore-else" with scenarios {
  with_tool(() => {
    run = run_command("w.py sound -r p=0..120 --follow --ignore-else")
    expect run.exit_code == 2 and run.stdout == ""
    expect run.stderr.contains("--follow can't be used with --ignore-else")
  })
}

// --- --overlaps and --ignore-else ---

test "--overlaps lists what's stolen from a branch that can still be reached" with scenarios {
  with_tool(() => {
    expect run_command("w.py leaky -r p=50..120 -r t=0..350 --overlaps") == CommandResult {
      exit_code: 1,
      stdout: """
        w.py:2: leaky: complete
          unreachable line 2: p < 40
            no reading that gets to the chain satisfies it
          overlapped line 6: p > 45
            line 4 takes 0 <= t <= 200

        """,
    }
  })
}

test "--overlaps lists every thief, within a range that leaves out its limits" with scenarios {
  source = """
    def classify(p, t):
        if p < 40:
            return "idle"
        elif p < 60 and t > 200:
            return "dry"
        elif p <= 100:
            return "open"
    """
  expect_report(source, "classify -r 'p=0<..<120' -r t=0..350 --overlaps", 1, """
    wells.py:2: classify: has gaps
      gap: 100 < p < 120
        sample: p=110, t=100
      overlapped line 4: p < 60 and t > 200
        line 2 takes 0 < p < 40 and 200 < t <= 350
      overlapped line 6: p <= 100
        line 2 takes 0 < p < 40
        line 4 takes 40 <= p < 60 and 200 < t <= 350
    """)
}

test "--ignore-else shows what a catch-all hides" with scenarios {
  with_tool(() => {
    ending = each("else: return 0", "return 0")
    write_file("f.py", "def f(p):\n if p < 1: return 1\n elif p > 1: return 2\n {ending}")
    expect run_command("f.py f -r p=0..9") == CommandResult { stdout: "f.py:2: f: complete\n" }
    expect run_command("f.py f -r p=0..9 --ignore-else") == CommandResult {
      exit_code: 1,
      stdout: "f.py:2: f: has gaps\n  gap: p == 1\n    sample: p=1\n",
    }
  })
}

test "--ignore-else applies to every chain of every function" with scenarios {
  with_tool(() => {
    write_file(
      "f.py",
      """
        def f(p):
          kind = 1 if p != 1 else 2
          if p < 5: return 1
          else:
            log(p)
            if p != 6: pass
            else: pass
        def g(p):
          if p != 2: log(p)
          else: return
          if p != 2 and p != 3: return 1
          return 2
        """,
    )
    expect run_command("f.py f g -r p=0..9").exit_code == 0
    expect run_command("f.py f g -r p=0..9 --ignore-else") == CommandResult {
      exit_code: 1,
      stdout: """
        f.py:2: f: has gaps
          gap: p == 1
            sample: p=1
        f.py:3: f: has gaps
          gap: 5 <= p <= 9
            sample: p=7
        f.py:6: f: has gaps
          gap: p == 6
            sample: p=6
        f.py:9: g: has gaps
          gap: p == 2
            sample: p=2
        f.py:11: g: has gaps
          gap: p == 3
            sample: p=3

        """,
    }
  })
}

test "--ignore-else still reports a named function that has no chain" with scenarios {
  source = """
    def classify(p):
        if p < 40:
            return "idle"
        elif p > 45:
            return "open"
        else:
            return "unknown"

    def log(p):
        print(p)
    """
  expect_report(source, "classify log -r p=0..120 --ignore-else", 1, """
    wells.py:2: classify: has gaps
      gap: 40 <= p <= 45
        sample: p=42
    wells.py:9: log: no chain to check
    """)
}

// --- Inner functions ---

const survey = """
  HIGH = 45

  def survey(pressures, flow):
      def grade(pressure):
          if pressure < 40:
              return "idle"
          elif pressure > HIGH:
              return "open"
      if flow > 0:
          return [grade(p) for p in pressures]
      else:
          return []
  """

test "a function inside a chosen one is checked after it" with scenarios {
  expect_report(survey, "survey -r pressure=0..120 -r flow=0..90", 1, """
    wells.py:9: survey: complete
    wells.py:5: survey.grade: has gaps
      gap: 40 <= pressure <= 45
        sample: pressure=42, flow=40
    """)
}

test "an inner function can be chosen by name, and is reported once" with scenarios {
  expect_report(survey, "survey.grade survey -r pressure=0..120 -r flow=0..90", 1, """
    wells.py:5: survey.grade: has gaps
      gap: 40 <= pressure <= 45
        sample: pressure=42, flow=40
    wells.py:9: survey: complete
    """)
}

test "a lambda is checked, and nothing is said of the chainless functions near it" with scenarios {
  source = """
    def label(pressures):
        def tidy(text):
            return text.strip()
        grade = lambda pressure: "idle" if pressure < 40 else "weak" if pressure < 30 else "open"
        return [tidy(grade(p)) for p in pressures]
    """
  expect_report(source, "label -r pressure=0..120", 1, """
    wells.py:4: label.<lambda>: complete
      unreachable line 4: pressure < 30
        line 4 takes 0 <= pressure < 30
    """)
}

test "a name from an enclosing function hides the module's" with scenarios {
  source = """
    HIGH = 40

    def winter():
        HIGH = 50
        def grade(pressure):
            if pressure <= 40:
                return "idle"
            elif pressure > HIGH:
                return "open"
        return grade

    def custom(HIGH):
        def grade(pressure):
            if pressure <= 40:
                return "idle"
            elif pressure > HIGH:
                return "open"
        return grade
    """
  expect_report(source, "winter custom -r pressure=0..120", 1, """
    wells.py:6: winter.grade: has gaps
      gap: 40 < pressure <= 50
        sample: pressure=45
    wells.py:14: custom.grade: undecided
      can't interpret line 16: pressure > HIGH
        HIGH is neither a sensor with a range nor a constant
      possible gap: 40 < pressure <= 120
    """)
}

test "an inner function is checked on the whole of each range" with scenarios {
  source = """
    def route(flow):
        if flow < 10:
            def grade(pressure):
                if flow >= 10:
                    return "fast"
                elif pressure < 40:
                    return "idle"
                elif pressure >= 40:
                    return "open"
            return grade
        else:
            return None
    """
  expect_report(source, "route -r pressure=0..120 -r flow=0..90", 0, """
    wells.py:2: route: complete
    wells.py:4: route.grade: complete
    """)
}

// --- Calls that stop the script ---

test "readings that stop the script don't get to a later chain" with scenarios {
  source = """
    import sys

    def classify(pressure):
        if pressure < 0:
            sys.exit("bad reading")
        elif pressure > 100:
            sys.exit("off the scale")
        else:
            print(pressure)
        if 0 <= pressure < 40:
            return "idle"
        elif 40 <= pressure <= 100:
            return "open"
    """
  expect_report(source, "classify -r pressure=-10..120", 0, """
    wells.py:4: classify: complete
    wells.py:10: classify: complete
    """)
}

test "Python's own exit is a raise, and the script's own quit is an ordinary call" with scenarios {
  source = """
    def quit(message):
        print(message)

    def own(pressure):
        if pressure > 100:
            quit("off the scale")
        if pressure <= 100:
            return "open"

    def builtin(pressure):
        if pressure > 100:
            exit("off the scale")
        if pressure <= 100:
            return "open"
    """
  expect_report(source, "own builtin -r pressure=0..120", 1, """
    wells.py:5: own: has gaps
      gap: 0 <= pressure <= 100
        sample: pressure=50
    wells.py:7: own: has gaps
      gap: 100 < pressure <= 120
        sample: pressure=110
    wells.py:11: builtin: complete
    """)
}

// --- Changed sensors ---

test "an inner variable with a sensor's name doesn't change that sensor" with scenarios {
  source = """
    def classify(p, past):
        def grade(p):
            if p < 40:
                return "idle"
            elif p <= 120:
                return "open"
        past = sorted(past, key=lambda p: -p)
        print([grade(p) for p in past])
        if p < 40:
            return "idle"
        elif p <= 120:
            return "open"
    """
  arguments = "classify -r p=0..120"
  expect_report(source, arguments, 0, """
    wells.py:9: classify: complete
    wells.py:3: classify.grade: complete
    """)
}

test "a comprehension may reuse a sensor's name, but not a limit's" with scenarios {
  source = """
    HIGH = 120

    def sensor_reused(p, past):
        peaks = [p for p in past]
        if p <= HIGH: return peaks

    def limit_reused(p, past):
        peaks = [HIGH for HIGH in past]
        if p <= HIGH: return peaks
    """
  expect_report(source, "sensor_reused limit_reused -r p=0..120", 1, """
    wells.py:5: sensor_reused: complete
    wells.py:9: limit_reused: undecided
      can't interpret line 9: p <= HIGH
        HIGH is neither a sensor with a range nor a constant
      possible gap: 0 <= p <= 120
    """)
}

test "a sensor that's written through loc isn't interpreted" with scenarios {
  source = """
    def scaled(row):
        row.loc['p'] = row['p'] * 10
        if row['p'] <= 120:
            return "open"

    def marked(row):
        row.loc['seen'] = True
        if row['p'] <= 120:
            return "open"
    """
  expect_report(source, `scaled marked -r "row['p']=0..120"`, 1, """
    wells.py:3: scaled: undecided
      can't interpret line 3: row['p'] <= 120
        the function changes row['p']
      possible gap: 0 <= row['p'] <= 120
    wells.py:8: marked: complete
    """)
}

test "a column is changed under either of its spellings" with scenarios {
  source = """
    def by_dot(row):
        row['p'] = row['p'] * 10
        if row.p < 40:
            return "idle"
        elif row.p <= 120:
            return "open"

    def by_loc(row):
        row.loc['p'] = row.p * 10
        if row.p < 40:
            return "idle"
        elif row.p <= 120:
            return "open"

    def by_key(row):
        row.p = row.p * 10
        if row['p'] < 40:
            return "idle"
        elif row['p'] <= 120:
            return "open"

    def other(row):
        row['t'] = row['t'] + 273
        if row.p < 40:
            return "idle"
        elif row.p <= 120:
            return "open"
    """
  arguments = `by_dot by_loc by_key other -r row.p=0..120 -r "row['p']=0..120"`
  expect_report(source, arguments, 1, """
    wells.py:3: by_dot: undecided
      can't interpret line 3: row.p < 40
        the function changes row.p
      can't interpret line 5: row.p <= 120
        the function changes row.p
      possible gap: 0 <= row.p <= 120 and 0 <= row['p'] <= 120
    wells.py:10: by_loc: undecided
      can't interpret line 10: row.p < 40
        the function changes row.p
      can't interpret line 12: row.p <= 120
        the function changes row.p
      possible gap: 0 <= row.p <= 120 and 0 <= row['p'] <= 120
    wells.py:17: by_key: undecided
      can't interpret line 17: row['p'] < 40
        the function changes row['p']
      can't interpret line 19: row['p'] <= 120
        the function changes row['p']
      possible gap: 0 <= row.p <= 120 and 0 <= row['p'] <= 120
    wells.py:24: other: complete
    """)
}

test "an append or an extend moves a rolling window" with scenarios {
  source = """
    def one(window, latest):
        window.append(latest)
        if window[0] < 40:
            return "idle"
        elif window[0] <= 120:
            return "open"

    def many(window, latest):
        window.extend(latest)
        if window[0] < 40:
            return "idle"
        elif window[0] <= 120:
            return "open"

    def logged(window, log):
        log.append(window[0])
        if window[0] < 40:
            return "idle"
        elif window[0] <= 120:
            return "open"
    """
  arguments = "one many logged -r window[0]=0..120"
  expect_report(source, arguments, 1, """
    wells.py:3: one: undecided
      can't interpret line 3: window[0] < 40
        the function changes window[0]
      can't interpret line 5: window[0] <= 120
        the function changes window[0]
      possible gap: 0 <= window[0] <= 120
    wells.py:10: many: undecided
      can't interpret line 10: window[0] < 40
        the function changes window[0]
      can't interpret line 12: window[0] <= 120
        the function changes window[0]
      possible gap: 0 <= window[0] <= 120
    wells.py:17: logged: complete
    """)
}

test "a write to another object counts only under the sensor's own spelling" with scenarios {
  source = """
    class Well:
        def count(self, kind):
            self.counts[kind] += 1
        def classify(self, kind):
            self.count(kind)
            if self.p <= 120: return "open"

    def clear(row, key):
        row.notes[key] = 0

    def by_key(row, key):
        clear(row, key)
        if row['p'] <= 120: return "open"
    """
  expect_report(source, `Well.classify by_key -r self.p=0..120 -r "row['p']=0..120"`, 1, """
    wells.py:6: Well.classify: complete
    wells.py:13: by_key: undecided
      can't interpret line 13: row['p'] <= 120
        the function changes row['p']
      possible gap: 0 <= self.p <= 120 and 0 <= row['p'] <= 120
    """)
}

test "a class method may change its own class" with scenarios {
  source = """
    class Well:
        p = 13

        @classmethod
        def to_kpa(cls):
            cls.p = cls.p * 10

        @classmethod
        def grade(cls):
            cls.to_kpa()
            if cls.p < 40:
                return "idle"
            elif cls.p <= 120:
                return "open"

    def classify():
        Well.to_kpa()
        if Well.p < 40:
            return "idle"
        elif Well.p <= 120:
            return "open"
    """
  arguments = "Well.grade classify -r cls.p=0..120 -r Well.p=0..120"
  expect_report(source, arguments, 1, """
    wells.py:11: Well.grade: undecided
      can't interpret line 11: cls.p < 40
        the function changes cls.p
      can't interpret line 13: cls.p <= 120
        the function changes cls.p
      possible gap: 0 <= cls.p <= 120 and 0 <= Well.p <= 120
    wells.py:18: classify: undecided
      can't interpret line 18: Well.p < 40
        the function changes Well.p
      can't interpret line 20: Well.p <= 120
        the function changes Well.p
      possible gap: 0 <= cls.p <= 120 and 0 <= Well.p <= 120
    """)
}

test "a helper may change a global whose name it uses for something else too" with scenarios {
  source = """
    from plant import well, spares

    def to_kpa():
        OTHER_USE
        well.p = well.p * 10

    def classify():
        to_kpa()
        if well.p < 40:
            return "idle"
        elif well.p <= 120:
            return "open"
    """
  other_use = each("print([well.name for well in spares])", "spares.sort(key=lambda well: well.p)")
  arguments = "classify -r well.p=0..120 --follow"
  expect_report(source.replace("OTHER_USE", other_use), arguments, 1, """
    wells.py:9: classify: undecided
      can't interpret line 9: well.p < 40
        the function changes well.p
      can't interpret line 11: well.p <= 120
        the function changes well.p
    wells.py:7: classify: may drop readings
      possibly dropped at the end: 0 <= well.p <= 120
    """)
}

test "a helper may be a lambda, or import a sensor's module under another name" with scenarios {
  source = """
    import plant

    to_kpa = lambda row: row.update(p=row['p'] * 10)

    def rescale():
        import plant as site
        site.p = site.p * 10

    def by_lambda(row):
        to_kpa(row)
        if row['p'] <= 120: return "open"

    def by_import():
        rescale()
        if plant.p <= 120: return "open"
    """
  expect_report(source, `by_lambda by_import -r "row['p']=0..120" -r plant.p=0..120`, 1, """
    wells.py:11: by_lambda: undecided
      can't interpret line 11: row['p'] <= 120
        the function changes row['p']
      possible gap: 0 <= row['p'] <= 120 and 0 <= plant.p <= 120
    wells.py:15: by_import: undecided
      can't interpret line 15: plant.p <= 120
        the function changes plant.p
      possible gap: 0 <= row['p'] <= 120 and 0 <= plant.p <= 120
    """)
}

test "a well that one helper stores is changed only if another changes it" with scenarios {
  source = """
    class Rig:
        def attach(self, well):
            self.well = well
        def scale(self):
            self.well.p *= 10

    def scaled(rig, well):
        rig.attach(well)
        rig.scale()
        if well.p <= 120: return "open"

    def attached(rig, well):
        rig.attach(well)
        if well.p <= 120: return "open"
    """
  expect_report(source, "scaled attached -r well.p=0..120", 1, """
    wells.py:10: scaled: undecided
      can't interpret line 10: well.p <= 120
        the function changes well.p
      possible gap: 0 <= well.p <= 120
    wells.py:14: attached: complete
    """)
}

// --- --follow: readings that are dropped ---

test "a guard and a warning pass on, and the real gap is dropped at the end" with scenarios {
  source = """
    def classify(pressure, temperature):
        if pressure < 0:
            raise ValueError("bad reading")
        print("classifying")
        if temperature > 330:
            print("very hot")
        if pressure < 40:
            return "idle"
        elif pressure > 45:
            return "open"
    """
  expect_report(source, "classify -r pressure=0..120 -r temperature=0..350 --follow", 1, """
    wells.py:2: classify: passes on
    wells.py:5: classify: passes on
    wells.py:7: classify: passes on
    wells.py:1: classify: drops readings
      dropped at the end: 40 <= pressure <= 45
        sample: pressure=42, temperature=100
    """)
}

test "a bare return, an unset variable and one that's None all drop readings" with scenarios {
  source = """
    def unset(pressure):
        if pressure > 100:
            return
        print(pressure)
        if pressure < 40:
            kind = "idle"
        if pressure > 45:
            kind = "open"
        return kind

    def blank(pressure):
        kind = None
        if pressure <= 40:
            kind = "idle"
        elif pressure <= 100:
            kind = "open" if pressure < 90 else None
        return kind
    """
  expect_report(source, "unset blank -r pressure=0..120 --follow", 1, """
    wells.py:2: unset: passes on
    wells.py:5: unset: passes on
    wells.py:7: unset: passes on
    wells.py:1: unset: drops readings
      dropped at line 3: 100 < pressure <= 120
        sample: pressure=110
      dropped at line 9: 40 <= pressure <= 45
        sample: pressure=42
    wells.py:13: blank: passes on
    wells.py:16: blank: complete
    wells.py:11: blank: drops readings
      dropped at line 17: 90 <= pressure <= 120
        sample: pressure=100
    """)
}

test "a reading that rests on an unknown condition is possibly dropped" with scenarios {
  source = """
    def classify(pressure, valve):
        if pressure > 100:
            return None
        elif pressure < 40:
            return "idle"
        elif pressure > 45 and valve.is_open():
            return "open"
    """
  expect_report(source, "classify -r pressure=0..120 --follow", 1, """
    wells.py:2: classify: undecided
      can't interpret line 6: valve.is_open()
        valve.is_open() is neither a sensor with a range nor a constant
    wells.py:1: classify: drops readings
      dropped at line 3: 100 < pressure <= 120
        sample: pressure=110
      dropped at the end: 40 <= pressure <= 45
        sample: pressure=42
      possibly dropped at the end: 45 < pressure <= 100
    """)
}

test "a handler may drop readings, and a chain in a loop keeps its gaps" with scenarios {
  source = """
    def look_up(pressure, table):
        if pressure < 40:
            return "idle"
        try:
            return table[pressure]
        except KeyError:
            print("not in the table")

    def survey(pressures):
        kinds = []
        for pressure in pressures:
            if pressure < 40:
                kinds.append("idle")
        return kinds
    """
  expect_report(source, "look_up survey -r pressure=0..120 --follow", 1, """
    wells.py:2: look_up: passes on
    wells.py:1: look_up: may drop readings
      possibly dropped at the end: 40 <= pressure <= 120
    wells.py:12: survey: has gaps
      gap: 40 <= pressure <= 120
        sample: pressure=80
    wells.py:9: survey: always answers
    """)
}

test "a lookup inside a suppress may drop readings" with scenarios {
  source = """
    from contextlib import suppress

    def look_up(pressure, table):
        if pressure < 40:
            return "idle"
        with suppress(KeyError):
            return table[pressure]
    """
  expect_report(source, "look_up -r pressure=0..120 --follow", 1, """
    wells.py:4: look_up: passes on
    wells.py:3: look_up: may drop readings
      possibly dropped at the end: 40 <= pressure <= 120
    """)
}

test "a function's entry comes before those of the functions inside it" with scenarios {
  source = """
    def survey(pressures, flow):
        grade = lambda pressure: "idle" if pressure < 40 else None
        if flow > 0:
            return [grade(p) for p in pressures]
    """
  expect_report(source, "survey -r pressure=0..120 -r flow=0..90 --follow", 1, """
    wells.py:3: survey: passes on
    wells.py:1: survey: drops readings
      dropped at the end: flow == 0
        sample: pressure=60, flow=0
    wells.py:2: survey.<lambda>: complete
    wells.py:2: survey.<lambda>: drops readings
      dropped at line 2: 40 <= pressure <= 120
        sample: pressure=80, flow=40
    """)
}

// --- --follow: what is and isn't a finding ---

test "a default that's overridden and an else that can't happen are no findings" with scenarios {
  source = """
    def alarm(pressure):
        level = "ok"
        if pressure > 40:
            level = "warn"
        if pressure > 55:
            level = "trip"
        return level

    def valve(pressure, lock):
        with lock:
            if pressure < 40:
                return "shut"
            elif pressure >= 40:
                return "open"
            else:
                raise RuntimeError("can't happen")
    """
  expect_report(source, "alarm valve -r pressure=0..120 --follow", 0, """
    wells.py:3: alarm: passes on
    wells.py:5: alarm: passes on
    wells.py:1: alarm: always answers
    wells.py:11: valve: complete
    wells.py:9: valve: always answers
    """)
}

test "a while True that answers and a warning directly after a guard are no findings"
    with scenarios {
  source = """
    def poll(pressure):
        while True:
            if pressure < 40:
                return "idle"
            if pressure >= 40:
                return "open"

    def grade(pressure):
        if pressure < 0:
            raise ValueError("bad reading")
        if pressure > 100:
            print("very high")
        return "ok"
    """
  expect_report(source, "poll grade -r pressure=0..120 --follow", 0, """
    wells.py:3: poll: complete
    wells.py:1: poll: always answers
    wells.py:9: grade: passes on
    wells.py:8: grade: always answers
    """)
}

test "a while 1 that answers is no finding" with scenarios {
  source = """
    def classify(p):
        while 1:
            if p < 40:
                return "idle"
            else:
                return "open"
    """
  arguments = "classify -r p=0..120 --follow"
  expect_report(source, arguments, 0, """
    wells.py:3: classify: complete
    wells.py:1: classify: always answers
    """)
}

test "other gaps, a shadowed guard and the gaps of a function with no answer are findings"
    with scenarios {
  source = """
    def steer(pressure, valve):
        if pressure < 40:
            valve.close()
        elif pressure > 45:
            valve.vent()
        if pressure > 60:
            return "high"
        elif pressure > 100:
            raise ValueError("off the scale")
        return "low"

    def warn(pressure):
        if pressure > 100:
            print("very high")
    """
  expect_report(source, "steer warn -r pressure=0..120 --follow", 1, """
    wells.py:2: steer: has gaps
      gap: 40 <= pressure <= 45
        sample: pressure=42
    wells.py:6: steer: complete
      unreachable line 8: pressure > 100
        line 6 takes 100 < pressure <= 120
    wells.py:1: steer: always answers
    wells.py:13: warn: has gaps
      gap: 0 <= pressure <= 100
        sample: pressure=50
    """)
}

// --- --step ---

const two_limits = """
  def classify(pressure, temperature):
      if pressure < 40:
          return "idle"
      elif pressure > 45:
          return "open"
  """

const two_ranges = "classify --range pressure=0..120 --range temperature=0..350"

test "a sample is in steps, even for a sensor that its region leaves out" with scenarios {
  expect_report(two_limits, "{two_ranges} --step pressure=0.5 --step temperature=25", 1, """
    wells.py:2: classify: has gaps
      gap: 40 <= pressure <= 45
        sample: pressure=42.5, temperature=175
    """)
}

test "a sensor with no step keeps its sample" with scenarios {
  source = two_limits.replace("pressure > 45", "45 < pressure <= 100")
  expect_report(source, "{two_ranges} --step pressure=4", 1, """
    wells.py:2: classify: has gaps
      gap: 40 <= pressure <= 45
        sample: pressure=44, temperature=100
      gap: 100 < pressure <= 120
        sample: pressure=108, temperature=100
    """)
}

test "so does one whose region has no multiple of its step" with scenarios {
  expect_report(two_limits, "{two_ranges} --step pressure=25 --step temperature=25", 1, """
    wells.py:2: classify: has gaps
      gap: 40 <= pressure <= 45
        sample: pressure=42, temperature=175
    """)
}

test "steps are decimal, and may come in any order" with scenarios {
  source = """
    def classify(flow, row):
        if flow < 0.1 or flow > 0.5:
            return "steady"
        elif row['air'] < -7 or row['air'] > -3:
            return "trickle"
    """
  options = `-r flow=0..90 -r "row['air']=-30..30" --step "row['air']=2" --step flow=0.1`
  expect_report(source, "classify {options}", 1, """
    wells.py:2: classify: has gaps
      gap: 0.1 <= flow <= 0.5 and -7 <= row['air'] <= -3
        sample: flow=0.3, row['air']=-6
    """)
}

test "the sample of a dropped region is in steps too" with scenarios {
  source = """
    def classify(pressure, flow):
        if pressure > 100:
            return None
        if flow > 0:
            return "open"
    """
  options = "-r pressure=0..120 -r flow=0..90 --step pressure=7 --step flow=2.5 --follow"
  expect_report(source, "classify {options}", 1, """
    wells.py:2: classify: passes on
    wells.py:1: classify: drops readings
      dropped at line 3: 100 < pressure <= 120
        sample: pressure=112, flow=45
      dropped at the end: 0 <= pressure <= 100 and flow == 0
        sample: pressure=49, flow=0
    """)
}

test "a bad step, or a second one for a sensor, is refused" with scenarios {
  (steps, reason) = each(
    ("flow=5", "flow=5: NAME has to be written exactly as in one of the ranges"),
    ("p=0", "p=0: STEP has to be from 0.000001 to 1000000, in digits with at most six decimals"),
    ("p", "p: expected NAME=STEP, as in pressure=0.5"),
    ("p=1 --step t=1 --step p=1", "p=1: that sensor already has a step"),
  )
  with_tool(() => {
    expect run_command("w.py leaky -r p=0..120 -r t=0..350 --step {steps}")
      == refusal("--step {reason}")
  })
}

// --- Many wells ---

// A function with a trip rule for each well, and the options that give its sensors' ranges.
fn trip_rules(wells: Size) -> (Text, Text) {
  var source = "def trip(row):\n", ranges = ""
  for n in 1..=wells {
    source.add("    if row.p{n} > 100 and row.t{n} > 300 and row.q{n} < 5: return 'well {n}'\n")
    ranges.add(" -r row.p{n}=0..120 -r row.t{n}=0..350 -r row.q{n}=0..90")
  }

  (source + "    return 'ok'\n", ranges)
}

test "a dozen wells' trip rules are checked promptly" with scenarios {
  (source, ranges) = trip_rules(12)
  expect_report(source, "trip{ranges}", 0, "wells.py:2: trip: complete")
}

test "an unreachable rule among many wells is still listed" with scenarios {
  (source, ranges) = trip_rules(each(20, 30))
  dead = source.replace("row.p4 > 100 and row.t4 > 300 and row.q4 < 5", "row.p4 > 1000")
  expect_report(dead, "trip{ranges} --follow", 1, """
    wells.py:2: trip: complete
      unreachable line 5: row.p4 > 1000
        no reading that gets to the chain satisfies it
    wells.py:1: trip: always answers
    """)
}

test "a chain inside the last of many rules is checked promptly too" with scenarios {
  (source, ranges) = trip_rules(30)
  nested = source.replace("'well 30'", "'severe' if row.p30 > 110 else 'mild'")
  expect_report(nested, "trip{ranges}", 0, """
    wells.py:2: trip: complete
    wells.py:31: trip: complete
    """)
}

test "a rule that drops its readings is found among several wells' rules" with scenarios {
  (source, ranges) = trip_rules(3)
  expect_report(source.replace("'well 1'", "None"), "trip{ranges} --follow", 1, """
    wells.py:2: trip: complete
    wells.py:1: trip: drops readings
      dropped at line 2: 100 < row.p1 <= 120 and 300 < row.t1 <= 350 and 0 <= row.q1 < 5
        sample: row.p1=110, row.t1=320, row.q1=2, row.p2=60, row.t2=100, row.q2=40, row.p3=60, row.t3=100, row.q3=40
    """)
}
