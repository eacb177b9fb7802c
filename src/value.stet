// What a formula works with: values of four types, and the reasons for having none.

import time
import ./number { Number }

pub table Type | noun: Str {
  number       | "a number"
  text         | "text"
  boolean      | "a condition"
  date         | "a date"
}

// Why a cell has no value. The first three mean that it's missing, and the others are errors.
pub table Reason    | is_missing: Bool {
  missing_input     | true
  no_condition_held | true
  no_answer         | true
  bad_input         | false
  division_by_zero  | false
  too_many_digits   | false
  bad_argument      | false
  function_failed   | false
}

// Why an operator or a function has no answer. `detail` adds to what `reason` says, if need be.
pub data Fault { reason: Reason, detail: Text = "" }

// A value that's there. A blank is never a Datum, so no operator can mistake one for zero.
pub type Datum = number(Number) | text(Text) | boolean(Bool) | date(time.Date)

// Whether the calendar has this day.
pub spec fn is_day(year: Int, month: Int, day: Int) -> Bool {
  0 <= year <= 9999 and 1 <= month <= 12 and 1 <= day <= time.month_length(year, month)
}

pub fn Datum.value_type(self) -> Type {
  match self {
    :number(_) => :number
    :text(_) => :text
    :boolean(_) => :boolean
    :date(_) => :date
  }
}

pub fn Datum.as_number(self) -> read Number {
  :number(number) = self else panic("the type check found a number")
  number
}

pub fn Datum.as_boolean(self) -> Bool {
  :boolean(truth) = self else panic("the type check found a condition")
  truth
}

// Writes the value as a formula would.
pub Datum is Shown {
  fn text(self) -> Text {
    match self {
      :number(number) => "{number}"
      :text(text) => "\"{text.replace("\"", "\"\"")}\""
      :boolean(truth) => "{truth}"
      :date(date) => "date({date.year}, {date.month}, {date.day})"
    }
  }
}
