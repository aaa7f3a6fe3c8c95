// How a Python condition becomes a Condition.
import ./helpers { converted, last_condition }

test "each operator keeps its limit on the right side, whichever way it's written" {
  expect converted("p < 5") == :under(0, 5.0) and converted("5 > p") == :under(0, 5.0)
  expect converted("p <= -5") == :at_most(0, -5.0) and converted("-5 >= p") == :at_most(0, -5.0)
  expect converted("p > 5") == :opposite(:at_most(0, 5.0))
  expect converted("p >= 5") == :opposite(:under(0, 5.0))
  expect converted("p == 5") == converted("p >= 5 and p <= 5")
  expect converted("5 != p") == converted("not p == 5")
}

test "shorthands mean what their long forms do" {
  expect converted("1 < p <= 2") == converted("p > 1 and p <= 2")
  expect converted("p not in (1, 2)") == converted("not (p == 1 or p == 2)")
  expect converted("p") == converted("p != 0")
  expect converted("1 < 2") == :constant(true)
  expect converted(`row["t"] < 1`) == :under(1, 1.0)
}

test "`in` takes a tuple, a list or a set of limits" {
  limits = each("(1, 2)", "[1, 2]", `{1, 2}`)
  expect converted("p in {limits}") == converted("p == 1 or p == 2")
  expect converted("p in ()") == :constant(false)
}

test "`in` takes nothing else" {
  other = each("(1, q)", "(1, *more)", "range(3)", "limits")
  expect converted("p in {other}") is :unknown(_)
}

test "a comparison of two limits is settled as in Python" {
  left = each(1, 2, 3)
  (sign, holds) = each(
    ("<", left < 2),
    ("<=", left <= 2),
    (">", left > 2),
    (">=", left >= 2),
    ("==", left == 2),
    ("!=", left != 2),
  )
  expect converted("{left} {sign} 2.0") == :constant(holds)
}

test "each attribute and item is a sensor of its own" {
  parts: List<Text> = [
    "well.p", "well.t", "well['p']", "well.head.p", "other.p", "row[0]", "row[3].p", "row[1]",
  ]
  start = "def f(well, other, row):\n if"
  for at, sensor in parts {
    expect last_condition("{start} {sensor} < 1: pass", parts) == :under(at, 1.0)
  }

  other = each("well", "well.q", "well.head", "well.p.raw", "p", "row[2]", "row[i]")
  expect last_condition("{start} {other} < 1: pass", parts) is :unknown(_)
}

// --- What can't be interpreted ---

fn reasons(test: Str) -> List<Text> { converted(test).unknowns().map(unknown => unknown.reason) }

test "what can't be interpreted is kept, with the reason" {
  expect reasons("True or f(p)") == ["f(p) is neither a sensor with a range nor a constant"]
  expect reasons("0 < p < q") == ["q is neither a sensor with a range nor a constant"]
  expect reasons("p * 2 < 1") == ["p * 2 is neither a sensor with a range nor a constant"]
  expect reasons("p < row['t']") == ["it compares two sensors"]
  expect reasons("p is None") == ["it isn't a comparison of numbers"]
  expect reasons("p < 9007199254740993") == ["no float equals its limit"]
}

test "every unknown part of a condition is kept, in order" {
  expect converted("a or not (b and p < 1) or c").unknowns().map(unknown => unknown.source)
    == ["a", "b", "c"]
}

test "a sensor with a sign, or inside a call, isn't that sensor" {
  expect converted(each("-p", "~p", "-p < 1", "abs(p) < 1")) is :unknown(_)
}

test "a condition that Python can't write back out is still reported" {
  limit = each("0x" + "f".repeat(9000), "f'''\{g(\"\"\"\u{1}\n\"\"\")}'''")
  expect converted("p < {limit}") is :unknown(_)
}
