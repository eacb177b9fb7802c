import ./exchange { Value }
import ./plan { Input }
import ./syntax { Aggregate }

// Each line is a row of two numbers, with _ for one that's missing. Anything else is damaged.
// Returns each row's group, or the row and column of the key that keeps it out of one.
fn seats_of(lines: [Str], keys: [Size] = [0, 1], aggregate: Aggregate = :sum) -> List<Text> {
  inputs = plan.compile(["a", "b"].map(name => Input { name, value_type: :number }), [], [])
  rows = lines.map(line => {
    values =
      line.words().map(word => if word == "_" { Value.blank } else { :number(copy word.bytes) })
    row.fill(inputs, values, (_, _) => :value(:blank))
  })

  grouping = Grouping.of(Total { aggregate, column: 0, keys }, rows)
  grouping.seats.map(seat => match seat {
    :member(group, _) => "{grouping.groups[group]}"
    :ungrouped(culprit) => "{culprit.reason.name} at {culprit.row}, {culprit.column}"
  })
}

test "rows are grouped when all of their keys are equal, whatever their trailing zeros" {
  expect seats_of(["1.5 0", "15 0", "1.50 -0.00", "0 1.5", "150 0", "15.0 0"])
    == ["[0, 2]", "[1, 5]", "[0, 2]", "[3]", "[4]", "[1, 5]"]
}

test "with no keys, the group is the table" {
  expect seats_of(["1 _", "x 2"], keys: []) == ["[0, 1]", "[0, 1]"] and seats_of([]).is_empty()
}

test "a missing key keeps only its own row out, and the first from the left is blamed" {
  expect seats_of(["1 _", "1 1", "_ _"], keys: [1, 0])
    == ["missing_input at 0, 1", "[1]", "missing_input at 2, 1"]
}

test "a damaged key keeps every row out, or for a running sum, those from it down" {
  lines = ["1 1", "_ 1", "_ x", "x x", "1 1"]
  expect seats_of(lines) == List.filled(5, copy "bad_input at 2, 1")
  expect seats_of(lines, aggregate: :running_sum)
    == ["[0]", "missing_input at 1, 0"] + List.filled(3, copy "bad_input at 2, 1")
}
