// Totals the cells of one group, from the top down.

part specs/tallying, proofs/tallying

import ./evaluator { Blank, Outcome }
import ./meaning
import ./number { Number }
import ./operators { Operator }
import ./syntax { Aggregate }
import ./value { Datum, Fault, Reason }

// The cell that makes a total blank.
pub data Culprit { row: Size, column: Size, reason: Reason }

// What a total came to. It's `declined` if no cell was blank, and it still has no answer.
pub type Verdict = known(Datum) | declined(Fault) | spoiled(Culprit)

// The first cell of each kind that spoils a total.
type FirstBlanks { error: Culprit? = none, missing: Culprit? = none }

fn FirstBlanks.note(edit self, culprit: Culprit) {
  edit first = if culprit.reason.is_missing { @missing } else { @error }
  if first is none { first = culprit }
}

// `count` and `so_far` are of the cells that have values. A sum so far may have any number of
// digits, since later rows may bring it back within the limit. `entries` is for proofs.
pub type Tally {
  pub readonly aggregate: Aggregate,
  count: Size = 0,
  so_far: Datum? = none,
  blanks: FirstBlanks = FirstBlanks {},
  pub readonly entries: ProofOnly<List<Entry>> = proof_only([]),
}
  claim @count == @entries.count(entry => entry.cell is :known(_))
  claim @blanks.error == first_blank(@aggregate, @entries, :error)
    and @blanks.missing == first_blank(@aggregate, @entries, :missing)
  claim is_combined_from(@so_far, @aggregate, @entries)

pub fn Tally.new(aggregate: Aggregate) -> Tally { Tally { aggregate } }

// Adds a cell that the total covers, which has to have a type that the total takes.
pub fn Tally.add(edit self, row: Size, column: Size, cell: Outcome) {
  spec entry = Entry { row, column, cell, is_condition: false }
  claim @entries == old @entries + [entry] and @aggregate == old @aggregate

  spec before = @entries
  @entries = proof_only(@entries + [entry])
  match cell {
    :known(datum) => {
      @count += 1
      spec was = @so_far
      combine(@aggregate, edit @so_far, datum)
      proof one_more_value(@aggregate, was, @so_far, before, entry, datum)
    }
    :blank(blank) => {
      // A count just doesn't count a cell that's missing.
      if blank.fault.reason.is_missing and @aggregate == :count { return }
      @blanks.note(Culprit { row, column, reason: blank.fault.reason })
    }
  }
}

// This spoils any total, even a count, since leaving the row out would take the blank for false.
pub fn Tally.add_blank_condition(edit self, row: Size, column: Size, blank: Blank) {
  spec entry = Entry { row, column, cell: :blank(blank), is_condition: true }
  claim @entries == old @entries + [entry] and @aggregate == old @aggregate

  @entries = proof_only(@entries + [entry])
  @blanks.note(Culprit { row, column, reason: blank.fault.reason })
}

pub fn Tally.verdict(self) -> Verdict {
  claim result.is_total_of(@aggregate, @entries)

  if @blanks.error is some(culprit) { return :spoiled(culprit) }
  if @blanks.missing is some(culprit) { return :spoiled(culprit) }
  if @aggregate == :count { return :known(:number(Number.whole(@count))) }

  so_far = @so_far else return of_no_rows(@aggregate)
  :known(finish(@aggregate, so_far, @count) catch fault { return :declined(fault) })
}

// Every group has a row, so only a condition can leave a total with none.
fn of_no_rows(aggregate: Aggregate) -> Verdict {
  match aggregate {
    :sum | :running_sum | :count => :known(:number(Number.whole(0)))
    :average | :lowest | :highest =>
      :declined(Fault { reason: :no_condition_held, detail: "no row met the condition" })
  }
}

fn combine(aggregate: Aggregate, edit so_far: Datum?, next: Datum) {
  claim combines(aggregate, old so_far, next, so_far)

  match (aggregate, so_far) {
    (:count, _) => {}
    (_, none) => so_far = next
    (:lowest, some(best)) => if beats(next, best, -1) { so_far = next }
    (:highest, some(best)) => if beats(next, best, 1) { so_far = next }
    (_, some(sum)) => so_far = :number(sum.as_number().plus(next.as_number()))
  }
}

// Of equal numbers, the one with more places wins, so that the rows' order can't show.
fn beats(next: Datum, best: Datum, direction: Int) -> Bool {
  order = operators.compare(next, best)
  order == direction
    or (order == 0 and (next, best) is (:number(a), :number(b)) and a.places > b.places)
}

fn finish(aggregate: Aggregate, so_far: Datum, count: Size) -> Datum fails Fault {
  if aggregate is :lowest | :highest { return so_far }

  sum = operators.limited(so_far.as_number())
  if aggregate == :average { Operator.divide.apply(sum, :number(Number.whole(count))) } else { sum }
}
