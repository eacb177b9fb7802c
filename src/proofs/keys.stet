// Proves that two rows get the same key just when their keys' cells are equal, and that a
// grouping stays right while the rest of its table is filled in.

part of grouping

proof fn same_key_if_equal(keys: [Size], a: Row, key_a: [Datum], b: Row, key_b: [Datum]) {
  require is_key_of(key_a, keys, a), is_key_of(key_b, keys, b)

  claim (key_a == key_b) == have_equal_keys(keys, a, b)

  prove every index, column in keys {
    a.cells.get(column) is some(some(:known(x)))
      and b.cells.get(column) is some(some(:known(y)))
      and (key_a[index] == key_b[index]) == are_equal(x, y)
  } by {
    if (a.cells.get(column), b.cells.get(column))
          is (some(some(:known(:number(x)))), some(some(:known(:number(y)))))
        and (key_a[index], key_b[index]) is (:number(short_x), :number(short_y)) {
      number.shortest_is_unique(x, short_x, y, short_y)
    }
  }
}

pub proof fn more_cells_change_nothing(made: Grouping, total: Total, rows: [Row], later: [Row]) {
  require made.is_of(total, rows)
  require later.size == rows.size, every at in 0..rows.size { later[at].has_cells_of(rows[at]) }

  claim made.is_of(total, later)
}
