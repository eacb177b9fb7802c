// What the total of one group's cells comes to. None of this is ever run.

part of tally

// A cell that a total covers, or a blank condition, which leaves it unknown whether to cover a row.
pub spec data Entry { row: Size, column: Size, cell: Outcome, is_condition: Bool }

// Whether this is what the total of these cells comes to.
pub spec fn Verdict.is_total_of(self, aggregate: Aggregate, entries: [Entry]) -> Bool {
  if first_blank(aggregate, entries, :error) is some(culprit) { return self == :spoiled(culprit) }
  if first_blank(aggregate, entries, :missing) is some(culprit) { return self == :spoiled(culprit) }
  if aggregate == :count {
    return self is :known(:number(count)) and is_count_of(count, entries)
  }

  if entries.is_empty() { return @is_total_of_no_rows(aggregate) }
  if aggregate is :lowest | :highest {
    return self is :known(best) and is_extreme_of(best, direction_of(aggregate), entries)
  }

  any sum: Number {
    is_sum_of(sum, entries) and @follows_from(sum, aggregate, entries)
  }
}

spec fn Verdict.is_total_of_no_rows(self, aggregate: Aggregate) -> Bool {
  if aggregate is :sum | :running_sum {
    self is :known(:number(zero)) and zero.units.value() == 0 and zero.places == 0
  } else {
    self is :declined(fault) and fault.reason == :no_condition_held
  }
}

spec fn Verdict.follows_from(self, sum: Number, aggregate: Aggregate, entries: [Entry]) -> Bool {
  if not number.fits(sum.units.value(), sum.places) {
    return self is :declined(fault) and fault.reason == :too_many_digits
  }

  if aggregate != :average { return self == :known(:number(sum)) }
  any count: Number, mean: Number {
    is_count_of(count, entries)
      and number.is_quotient(mean, sum, count)
      and (self == :known(:number(mean))
        or (self is :declined(fault)
          and fault.reason == :too_many_digits
          and not number.fits(mean.units.value(), mean.places)))
  }
}

spec type BlankKind = missing | error

spec fn kind_of(blank: Blank) -> BlankKind {
  if meaning.is_missing(:blank(blank)) { :missing } else { :error }
}

// The first blank of this kind that spoils the total.
spec fn first_blank(aggregate: Aggregate, entries: [Entry], kind: BlankKind) -> Culprit? {
  claim if result is some(culprit) {
    any entry in entries {
      (entry.row, entry.column) == (culprit.row, culprit.column)
        and entry.cell is :blank(blank)
        and blank.fault.reason == culprit.reason
    }
  }

  last = try entries.last()
  if first_blank(aggregate, entries[..entries.size - 1], kind) is some(earlier) { return earlier }

  :blank(blank) = last.cell else return none
  if kind_of(blank) != kind { return none }
  if kind == :missing and aggregate == :count and not last.is_condition { return none }
  Culprit { row: last.row, column: last.column, reason: blank.fault.reason }
}

spec fn is_count_of(count: Number, entries: [Entry]) -> Bool {
  count.places == 0 and count.units.value() == entries.count(entry => entry.cell is :known(_))
}

// Whether it's exact, and has as many places as the number that has most.
spec fn is_sum_of(sum: Number, entries: [Entry]) -> Bool {
  (every places: Size {
    if places >= sum.places { sum.in_places(places) == units_in(places, entries) }
  })
    and (every entry in entries {
      if entry.cell is :known(:number(x)) { x.places <= sum.places }
    })
    and any entry in entries { entry.cell is :known(:number(x)) and x.places == sum.places }
}

pub spec fn units_in(places: Int, entries: [Entry]) -> Int {
  entries.sum(entry => if entry.cell is :known(:number(x)) { x.in_places(places) } else { 0 })
}

spec fn direction_of(aggregate: Aggregate) -> Int {
  if aggregate == :lowest { -1 } else { 1 }
}

spec fn is_extreme_of(best: Datum, direction: Int, entries: [Entry]) -> Bool {
  (any entry in entries { entry.cell == :known(best) }) and every entry in entries {
    if entry.cell is :known(other) { yields_to(other, best, direction) }
  }
}

// Whether `other` isn't beyond `best`, and has no more places if the two are equal.
spec fn yields_to(other: Datum, best: Datum, direction: Int) -> Bool {
  order = operators.order_of(other, best)
  other.value_type() == best.value_type()
    and order != direction
    and if order == 0 and (other, best) is (:number(a), :number(b)) { a.places <= b.places }
}

spec fn is_combined_from(so_far: Datum?, aggregate: Aggregate, entries: [Entry]) -> Bool {
  match (aggregate, so_far) {
    (:count, _) => true
    (_, none) => (every entry in entries { entry.cell is :blank(_) })
      and every places: Size { units_in(places, entries) == 0 }
    (:lowest | :highest, some(best)) => is_extreme_of(best, direction_of(aggregate), entries)
    (_, some(datum)) => (any entry in entries { entry.cell is :known(_) })
      and if datum is :number(sum) { is_sum_of(sum, entries) }
  }
}

spec fn combines(aggregate: Aggregate, was: Datum?, next: Datum, now: Datum?) -> Bool {
  direction = direction_of(aggregate)
  match (aggregate, was) {
    (:count, _) => true
    (_, none) => now == next
    (:lowest | :highest, some(best)) => (now == next and yields_to(best, next, direction))
      or (now == best and yields_to(next, best, direction))
    (_, some(sum)) =>
      (sum, next, now) is (:number(a), :number(b), some(:number(c))) and number.is_sum(c, a, b)
  }
}
