fn mentions_of(pairs: [(Size, Size)]) -> List<Mention> {
  pairs.map(((column, other)) => Mention { column, other })
}

test "a column comes after those that it mentions" {
  expect evaluation_order(4, mentions_of([(0, 2), (2, 3), (0, 3), (0, 3)])) == [3, 2, 0, 1]
  expect evaluation_order(0, []).is_empty()
}

test "a circle leaves out the columns that only lead to it" {
  expect evaluation_order(4, mentions_of([(0, 1), (1, 2), (2, 3), (3, 1)])) fails Circle {
    columns: [1, 2, 3],
  }

  expect evaluation_order(2, mentions_of([(1, 1)])) fails Circle { columns: [1] }
}

// An order is proved to be right, so there's none for a circle. This checks the other direction.
test "whenever four columns are refused, the circle is real" {
  for choice in 0..1 << 16 {
    var mentions = List<Mention>()
    for bit in 0..16 {
      if ((choice >> bit) & 1) == 1 { mentions.push(Mention { column: bit / 4, other: bit % 4 }) }
    }

    _ = evaluation_order(4, mentions) catch circle {
      columns = circle.columns
      expect not columns.is_empty() and Set.of(columns).size == columns.size
      for at, column in columns {
        expect mentions.has(Mention { column, other: columns[(at + 1) % columns.size] })
      }
    }
  }
}

test "the check of a circle refuses one that has a gap, runs backward or is empty" {
  mentions = mentions_of([(0, 1), (1, 2), (2, 0)])
  expect Circle { columns: [1, 2, 0] }.is_real(mentions)

  columns: List<Size> = each([0, 1], [2, 1, 0], [0], [])
  expect not Circle { columns }.is_real(mentions)
}
