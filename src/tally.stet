// Totals the cells of one group, from the top down.

part proofs/tallying

import ./evaluator { Outcome }
import ./meaning
import ./number { Number }
import ./operators { Operator }
import ./syntax { Aggregate }
import ./value { Datum, Fault, Reason }

// The cell that makes a total blank.
pub data Culprit { row: Size, column: Size, reason: Reason }

// What a total came to. It's `declined` if no cell was blank, and it still has no answer.
pub type Verdict = known(Datum) | declined(Fault) | spoiled(Culprit)

// A cell that a total covers, or a blank condition, which leaves it unknown whether to cover a row.
pub spec data Entry { row: Size, column: Size, cell: Outcome, is_condition: Bool }

// Whether this is what the total of these cells comes to.
pub spec fn Verdict.is_total_of(self, aggregate: Aggregate, entries: [Entry]) -> Bool {
  if first_blank(aggregate, entries, false) is some(culprit) { return self == :spoiled(culprit) }
  if first_blank(aggregate, entries, true) is some(culprit) { return self == :spoiled(culprit) }
  if aggregate == :count {
    return self is :known(:number(count)) and is_count_of(count, entries)
  }

  if entries.is_empty() { return @is_total_of_no_rows(aggregate) }
  if aggregate is :lowest | :highest {
    return self is :known(best) and is_extreme_of(best, direction_of(aggregate), entries)
  }

  any sum: Number {
    is_sum_of(sum, entries) and @follows_from(sum, aggregate, entries)
  }
}

spec fn Verdict.is_total_of_no_rows(self, aggregate: Aggregate) -> Bool {
  if aggregate is :sum | :running_sum {
    self is :known(:number(zero)) and zero.units.value() == 0 and zero.places == 0
  } else {
    self is :declined(fault) and fault.reason == :no_condition_held
  }
}

spec fn Verdict.follows_from(self, sum: Number, aggregate: Aggregate, entries: [Entry]) -> Bool {
  if not number.fits(sum.units.value(), sum.places) {
    return self is :declined(fault) and fault.reason == :too_many_digits
  }

  if aggregate != :average { return self == :known(:number(sum)) }
  any count: Number, mean: Number {
    is_count_of(count, entries)
      and number.is_quotient(mean, sum, count)
      and (self == :known(:number(mean))
        or (self is :declined(fault)
          and fault.reason == :too_many_digits
          and not number.fits(mean.units.value(), mean.places)))
  }
}

// The first cell that spoils the total by being missing, or the first that's an error.
spec fn first_blank(aggregate: Aggregate, entries: [Entry], is_missing: Bool) -> Culprit? {
  claim if result is some(culprit) {
    any entry in entries {
      (entry.row, entry.column) == (culprit.row, culprit.column)
        and entry.cell is :blank(blank)
        and blank.fault.reason == culprit.reason
    }
  }

  last = try entries.last()
  if first_blank(aggregate, entries[..entries.size - 1], is_missing) is some(earlier) {
    return earlier
  }

  :blank(blank) = last.cell else return none
  if meaning.is_missing(last.cell) != is_missing { return none }
  if is_missing and aggregate == :count and not last.is_condition { return none }
  Culprit { row: last.row, column: last.column, reason: blank.fault.reason }
}

spec fn is_count_of(count: Number, entries: [Entry]) -> Bool {
  count.places == 0 and count.units.value() == entries.count(entry => entry.cell is :known(_))
}

// Whether it's exact, and has as many places as the number that has most.
spec fn is_sum_of(sum: Number, entries: [Entry]) -> Bool {
  (every places: Size {
    if places >= sum.places { sum.in_places(places) == units_in(places, entries) }
  })
    and (every entry in entries {
      if entry.cell is :known(:number(x)) { x.places <= sum.places }
    })
    and any entry in entries { entry.cell is :known(:number(x)) and x.places == sum.places }
}

pub spec fn units_in(places: Int, entries: [Entry]) -> Int {
  entries.sum(entry => if entry.cell is :known(:number(x)) { x.in_places(places) } else { 0 })
}

spec fn direction_of(aggregate: Aggregate) -> Int {
  if aggregate == :lowest { -1 } else { 1 }
}

spec fn is_extreme_of(best: Datum, direction: Int, entries: [Entry]) -> Bool {
  (any entry in entries { entry.cell == :known(best) }) and every entry in entries {
    if entry.cell is :known(other) { yields_to(other, best, direction) }
  }
}

// Whether `other` isn't beyond `best`, and has no more places if the two are equal.
spec fn yields_to(other: Datum, best: Datum, direction: Int) -> Bool {
  order = operators.order_of(other, best)
  other.value_type() == best.value_type()
    and order != direction
    and if order == 0 and (other, best) is (:number(a), :number(b)) { a.places <= b.places }
}

// `count` and `so_far` are of the cells that have values. A sum so far may have any number of
// digits, since later rows may bring it back within the limit. `entries` is for proofs.
pub type Tally {
  pub readonly aggregate: Aggregate,
  count: Size = 0,
  so_far: Datum? = none,
  first_error: Culprit? = none,
  first_missing: Culprit? = none,
  pub readonly entries: ProofOnly<List<Entry>> = proof_only([]),
}
  claim @count == @entries.count(entry => entry.cell is :known(_))
  claim @first_error == first_blank(@aggregate, @entries, false)
    and @first_missing == first_blank(@aggregate, @entries, true)
  claim is_combined_from(@so_far, @aggregate, @entries)

spec fn is_combined_from(so_far: Datum?, aggregate: Aggregate, entries: [Entry]) -> Bool {
  match (aggregate, so_far) {
    (:count, _) => true
    (_, none) => (every entry in entries { entry.cell is :blank(_) })
      and every places: Size { units_in(places, entries) == 0 }
    (:lowest | :highest, some(best)) => is_extreme_of(best, direction_of(aggregate), entries)
    (_, some(datum)) => (any entry in entries { entry.cell is :known(_) })
      and if datum is :number(sum) { is_sum_of(sum, entries) }
  }
}

pub fn Tally.new(aggregate: Aggregate) -> Tally { Tally { aggregate } }

// The cell has to have a type that the total takes, or if it's a condition, to be blank.
pub fn Tally.add(edit self, row: Size, column: Size, cell: Outcome, is_condition: Bool = false) {
  spec entry = Entry { row, column, cell, is_condition }
  claim @entries == old @entries + [entry] and @aggregate == old @aggregate

  spec before = @entries
  @entries = proof_only(@entries + [entry])
  match cell {
    :known(datum) => {
      @count += 1
      spec was = @so_far
      combine(@aggregate, edit @so_far, datum)
      proof one_more_value(@aggregate, was, @so_far, before, entry, datum)
    }
    :blank(blank) => {
      reason = blank.fault.reason
      if reason.is_missing and @aggregate == :count and not is_condition { return }

      edit first = if reason.is_missing { @first_missing } else { @first_error }
      if first is none { first = Culprit { row, column, reason } }
    }
  }
}

pub fn Tally.verdict(self) -> Verdict {
  claim result.is_total_of(@aggregate, @entries)

  if @first_error is some(culprit) { return :spoiled(culprit) }
  if @first_missing is some(culprit) { return :spoiled(culprit) }
  if @aggregate == :count { return :known(:number(Number.whole(@count))) }

  so_far = @so_far else return of_no_rows(@aggregate)
  :known(finish(@aggregate, so_far, @count) catch fault { return :declined(fault) })
}

// Every group has a row, so only a condition can leave a total with none.
fn of_no_rows(aggregate: Aggregate) -> Verdict {
  match aggregate {
    :sum | :running_sum | :count => :known(:number(Number.whole(0)))
    :average | :lowest | :highest =>
      :declined(Fault { reason: :no_condition_held, detail: "no row met the condition" })
  }
}

fn combine(aggregate: Aggregate, edit so_far: Datum?, next: Datum) {
  claim combines(aggregate, old so_far, next, so_far)

  match (aggregate, so_far) {
    (:count, _) => {}
    (_, none) => so_far = next
    (:lowest, some(best)) => if beats(next, best, -1) { so_far = next }
    (:highest, some(best)) => if beats(next, best, 1) { so_far = next }
    (_, some(sum)) => so_far = :number(sum.as_number().plus(next.as_number()))
  }
}

// Of equal numbers, the one with more places wins, so that the rows' order can't show.
fn beats(next: Datum, best: Datum, direction: Int) -> Bool {
  order = operators.compare(next, best)
  order == direction
    or (order == 0 and (next, best) is (:number(a), :number(b)) and a.places > b.places)
}

fn finish(aggregate: Aggregate, so_far: Datum, count: Size) -> Datum fails Fault {
  if aggregate is :lowest | :highest { return so_far }

  sum = operators.limited(so_far.as_number())
  if aggregate == :average { Operator.divide.apply(sum, :number(Number.whole(count))) } else { sum }
}

spec fn combines(aggregate: Aggregate, was: Datum?, next: Datum, now: Datum?) -> Bool {
  direction = direction_of(aggregate)
  match (aggregate, was) {
    (:count, _) => true
    (_, none) => now == next
    (:lowest | :highest, some(best)) => (now == next and yields_to(best, next, direction))
      or (now == best and yields_to(next, best, direction))
    (_, some(sum)) =>
      (sum, next, now) is (:number(a), :number(b), some(:number(c))) and number.is_sum(c, a, b)
  }
}
