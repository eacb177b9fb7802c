// Totals the cells of one group, from the top down.

part specs/tallying, proofs/tallying

import ./evaluator { Outcome }
import ./meaning
import ./number { Number }
import ./operators { Operator }
import ./syntax { Aggregate }
import ./value { Datum, Fault, Reason }

// The cell that makes a total blank.
pub data Culprit { row: Size, column: Size, reason: Reason }

// What a total came to. It's `declined` if no cell was blank, and it still has no answer.
pub type Verdict = known(Datum) | declined(Fault) | spoiled(Culprit)

// `count` and `so_far` are of the cells that have values. A sum so far may have any number of
// digits, since later rows may bring it back within the limit. `entries` is for proofs.
pub type Tally {
  pub readonly aggregate: Aggregate,
  count: Size = 0,
  so_far: Datum? = none,
  first_error: Culprit? = none,
  first_missing: Culprit? = none,
  pub readonly entries: ProofOnly<List<Entry>> = proof_only([]),
}
  claim @count == @entries.count(entry => entry.cell is :known(_))
  claim @first_error == first_blank(@aggregate, @entries, false)
    and @first_missing == first_blank(@aggregate, @entries, true)
  claim is_combined_from(@so_far, @aggregate, @entries)

pub fn Tally.new(aggregate: Aggregate) -> Tally { Tally { aggregate } }

// The cell has to have a type that the total takes, or if it's a condition, to be blank.
pub fn Tally.add(edit self, row: Size, column: Size, cell: Outcome, is_condition: Bool = false) {
  spec entry = Entry { row, column, cell, is_condition }
  claim @entries == old @entries + [entry] and @aggregate == old @aggregate

  spec before = @entries
  @entries = proof_only(@entries + [entry])
  match cell {
    :known(datum) => {
      @count += 1
      spec was = @so_far
      combine(@aggregate, edit @so_far, datum)
      proof one_more_value(@aggregate, was, @so_far, before, entry, datum)
    }
    :blank(blank) => {
      reason = blank.fault.reason
      if reason.is_missing and @aggregate == :count and not is_condition { return }

      edit first = if reason.is_missing { @first_missing } else { @first_error }
      if first is none { first = Culprit { row, column, reason } }
    }
  }
}

pub fn Tally.verdict(self) -> Verdict {
  claim result.is_total_of(@aggregate, @entries)

  if @first_error is some(culprit) { return :spoiled(culprit) }
  if @first_missing is some(culprit) { return :spoiled(culprit) }
  if @aggregate == :count { return :known(:number(Number.whole(@count))) }

  so_far = @so_far else return of_no_rows(@aggregate)
  :known(finish(@aggregate, so_far, @count) catch fault { return :declined(fault) })
}

// Every group has a row, so only a condition can leave a total with none.
fn of_no_rows(aggregate: Aggregate) -> Verdict {
  match aggregate {
    :sum | :running_sum | :count => :known(:number(Number.whole(0)))
    :average | :lowest | :highest =>
      :declined(Fault { reason: :no_condition_held, detail: "no row met the condition" })
  }
}

fn combine(aggregate: Aggregate, edit so_far: Datum?, next: Datum) {
  claim combines(aggregate, old so_far, next, so_far)

  match (aggregate, so_far) {
    (:count, _) => {}
    (_, none) => so_far = next
    (:lowest, some(best)) => if beats(next, best, -1) { so_far = next }
    (:highest, some(best)) => if beats(next, best, 1) { so_far = next }
    (_, some(sum)) => so_far = :number(sum.as_number().plus(next.as_number()))
  }
}

// Of equal numbers, the one with more places wins, so that the rows' order can't show.
fn beats(next: Datum, best: Datum, direction: Int) -> Bool {
  order = operators.compare(next, best)
  order == direction
    or (order == 0 and (next, best) is (:number(a), :number(b)) and a.places > b.places)
}

fn finish(aggregate: Aggregate, so_far: Datum, count: Size) -> Datum fails Fault {
  if aggregate is :lowest | :highest { return so_far }

  sum = operators.limited(so_far.as_number())
  if aggregate == :average { Operator.divide.apply(sum, :number(Number.whole(count))) } else { sum }
}
