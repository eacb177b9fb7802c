// Compiles the formulas of a report's computed columns, fills in its rows and explains its cells.

import ./src/checker { Function }
import ./src/plan { Column, Formula, Input, Plan, Refusal }

// A report's columns, compiled. They're numbered from 0, with the inputs first and then the
// formulas, each in the order that they were given. Nothing changes a Report, so threads can share
// one.
pub type Report { plan: Plan }

// Checks and orders the formulas, or says what's wrong with them.
export fn Report.compile(inputs: [Input], formulas: [Formula], functions: [Function]) -> Report
    fails Refusal {
  Report { plan: plan.compile(inputs, formulas, functions) }
}

// Each column's name and type.
export fn Report.columns(self) -> [Column] { @plan.columns }

// The column with this name, whatever its case.
export fn Report.find(self, name: Str) -> Size? { @plan.find(name) }

// The computed columns, in the order in which they're worked out.
export fn Report.order(self) -> [Size] { @plan.order }
