// Totals the cells of one group, from the top down.

import ./evaluator { Outcome }
import ./number { Number }
import ./operators { Operator }
import ./syntax { Aggregate }
import ./value { Datum, Fault, Reason }

// The cell that makes a total blank.
pub data Culprit { row: Size, column: Size, reason: Reason }

// What a total came to. It's `declined` if every cell was there, and it still has no answer.
pub type Verdict = known(Datum) | declined(Fault) | spoiled(Culprit)

// `count` and `so_far` are of the cells that have values. A sum so far may have any number of
// digits, since later rows may bring it back within the limit.
pub type Tally {
  aggregate: Aggregate,
  count: Size = 0,
  so_far: Datum? = none,
  first_error: Culprit? = none,
  first_missing: Culprit? = none,
}

pub fn Tally.new(aggregate: Aggregate) -> Tally { Tally { aggregate } }

// The cell has to have a type that the total takes.
pub fn Tally.add(edit self, row: Size, column: Size, cell: Outcome) {
  match cell {
    :known(datum) => {
      @count += 1
      combine(@aggregate, edit @so_far, datum)
    }
    :blank(blank) => {
      reason = blank.fault.reason
      edit first = if reason.is_missing { @first_missing } else { @first_error }
      if first is none { first = Culprit { row, column, reason } }
    }
  }
}

// At least one cell has to have been added.
pub fn Tally.verdict(self) -> Verdict {
  if @first_error is some(culprit) { return :spoiled(culprit) }
  if @aggregate == :count { return :known(:number(Number.whole(@count))) }
  if @first_missing is some(culprit) { return :spoiled(culprit) }

  so_far = @so_far else panic("a group has a row")
  :known(finish(@aggregate, so_far, @count) catch fault { return :declined(fault) })
}

fn combine(aggregate: Aggregate, edit so_far: Datum?, next: Datum) {
  match (aggregate, so_far) {
    (:count, _) => {}
    (_, none) => so_far = next
    (:lowest, some(best)) => if beats(next, best, -1) { so_far = next }
    (:highest, some(best)) => if beats(next, best, 1) { so_far = next }
    (_, some(sum)) => so_far = :number(sum.as_number().plus(next.as_number()))
  }
}

// Of equal numbers, the one with more places wins, so that the rows' order can't show.
fn beats(next: Datum, best: Datum, direction: Int) -> Bool {
  order = operators.compare(next, best)
  order == direction
    or (order == 0 and (next, best) is (:number(a), :number(b)) and a.places > b.places)
}

fn finish(aggregate: Aggregate, so_far: Datum, count: Size) -> Datum fails Fault {
  if aggregate is :lowest | :highest { return so_far }

  sum = operators.limited(so_far.as_number())
  if aggregate == :average { Operator.divide.apply(sum, :number(Number.whole(count))) } else { sum }
}
