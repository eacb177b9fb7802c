// Proves that a tally stays right as each cell is added, and that a blank condition spoils it.

part of tally

proof fn one_more_value(
  aggregate: Aggregate,
  was: Datum?,
  now: Datum?,
  entries: [Entry],
  entry: Entry,
  next: Datum,
) {
  require is_combined_from(was, aggregate, entries), combines(aggregate, was, next, now)
  require entry.cell == :known(next)

  claim is_combined_from(now, aggregate, entries + [entry])

  if aggregate is :lowest | :highest {
    if (was, now) is (some(best), some(winner)) and winner != best {
      prove every earlier in entries {
        if earlier.cell is :known(other) { yields_to(other, winner, direction_of(aggregate)) }
      } by {
        if earlier.cell is :known(other) {
          yielding_is_transitive(other, best, winner, direction_of(aggregate))
        }
      }
    }
  } else if aggregate != :count
      and (was, next, now) is (some(:number(a)), :number(b), some(:number(c))) {
    prove every places: Size {
      if places >= c.places {
        c.in_places(places) == a.in_places(places) + b.in_places(places)
      }
    } by {
      number.sum_in_more_places(c, a, b, places)
    }
  }
}

proof fn yielding_is_transitive(a: Datum, b: Datum, c: Datum, direction: Int) {
  require direction == 1 or direction == -1, yields_to(a, b, direction), yields_to(b, c, direction)

  claim yields_to(a, c, direction)

  if (a, b, c) is (:number(x), :number(y), :number(z)) {
    places = max(x.places, max(y.places, z.places))
    number.order_in_more_places(x, y, places)
    number.order_in_more_places(y, z, places)
    number.order_in_more_places(x, z, places)
  }
}

pub proof fn blank_condition_spoils(
  verdict: Verdict,
  aggregate: Aggregate,
  entries: [Entry],
  entry: Entry,
) {
  require verdict.is_total_of(aggregate, entries)
  require entries.has(entry), entry.is_condition, entry.cell is :blank(_)

  claim verdict is :spoiled(_)

  blank_condition_is_found(aggregate, entries, entry)
}

proof fn blank_condition_is_found(aggregate: Aggregate, entries: [Entry], entry: Entry) {
  require entries.has(entry), entry.is_condition, entry.cell is :blank(_)
  decreases entries.size

  claim entry.cell is :blank(blank) and first_blank(aggregate, entries, kind_of(blank)) is not none

  if entries.last() != entry {
    blank_condition_is_found(aggregate, entries[..entries.size - 1], entry)
  }
}
