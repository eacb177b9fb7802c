// Values as the caller gives and gets them.

import time
import ./evaluator { Outcome }
import ./number { Number, max_digits }
import ./value { Datum, Fault, Reason, Type }

pub data Day { year: Int, month: Int, day: Int }

// A number is plain decimal text such as -12.50, and text is UTF-8. These hold bytes and unchecked
// days, so that one damaged value in a database makes a blank cell, and doesn't stop the report.
pub type Value = blank | number(List<u8>) | text(List<u8>) | boolean(Bool) | date(Day)

// What one of the caller's functions returns. A blank value means that it has no answer, and a
// failure has a message.
pub type Answer = value(Value) | failed(List<u8>)

// Whether this is the same value as the datum, to its last digit.
pub spec fn Value.stands_for(self, datum: Datum) -> Bool {
  match (self, datum) {
    (:number(digits), :number(number)) => number.is_written_as(digits)
    (:text(bytes), :text(text)) => bytes == text.bytes
    (:boolean(a), :boolean(b)) => a == b
    (:date(day), :date(date)) =>
      day.year == date.year and day.month == date.month and day.day == date.day
    else => false
  }
}

// Whether this has the wanted type, and isn't damaged.
pub spec fn Value.is_good(self, wanted: Type) -> Bool {
  match (self, wanted) {
    (:number(digits), :number) => number.is_readable(digits)
    (:text(bytes), :text) => bytes.utf8() is not none
    (:boolean(_), :boolean) => true
    (:date(day), :date) => value.is_day(day.year, day.month, day.day)
    else => false
  }
}

pub fn Value.of(datum: Datum) -> Value {
  claim result is not :blank and result.stands_for(datum)

  match datum {
    :number(number) => :number("{number}".into_bytes())
    :text(text) => :text(copy text.bytes)
    :boolean(truth) => :boolean(truth)
    :date(date) => :date(Day { year: date.year, month: date.month, day: date.day })
  }
}

pub fn Value.of_outcome(outcome: Outcome) -> Value {
  match outcome {
    :known(datum) => Value.of(datum)
    :blank(_) => :blank
  }
}

pub fn Value.as_input(self, wanted: Type) -> Datum fails Fault {
  claim if succeeds { @stands_for(result) and result.value_type() == wanted }
  claim if @is_good(wanted) { succeeds }

  @checked(wanted, if_blank: :missing_input, if_bad: :bad_input)
}

pub fn Answer.as_result(self, wanted: Type) -> Datum fails Fault {
  claim if succeeds {
    self is :value(given) and given.stands_for(result) and result.value_type() == wanted
  }

  claim if self is :value(given) and given.is_good(wanted) { succeeds }

  // Only an answer that's blank is missing. Any other that can't be used is an error.
  claim if fails fault {
    fault.reason == if self is :value(:blank) { :no_answer } else { :function_failed }
  }

  match self {
    :value(given) => given.checked(wanted, if_blank: :no_answer, if_bad: :function_failed)
    :failed(message) => fail Fault { reason: :function_failed, detail: message.utf8_lossy() }
  }
}

fn Value.checked(self, wanted: Type, if_blank: Reason, if_bad: Reason) -> Datum fails Fault {
  datum: Datum = match self {
    :blank => fail Fault { reason: if_blank }
    :number(digits) => :number(Number.read(digits) else fail Fault {
      reason: if_bad,
      detail: "expected a plain decimal of at most {max_digits} digits",
    })
    :text(bytes) =>
      :text(bytes.utf8() else fail Fault { reason: if_bad, detail: "the text isn't UTF-8" })
    :boolean(truth) => :boolean(truth)
    :date(day) => :date(time.Date.of(day.year, day.month, day.day)
      else fail Fault { reason: if_bad, detail: "there's no such date" })
  }

  if datum.value_type() != wanted {
    fail Fault {
      reason: if_bad,
      detail: "expected {wanted.noun}, but got {datum.value_type().noun}",
    }
  }

  datum
}
