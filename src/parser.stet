// The grammar, which reads the text of a formula into a tree.

import scan
import ./misreading
import ./naming { Names, key }
import ./number { max_digits }
import ./operators { Level, Operator }
import ./scanning { Numeral, is_word_char }
import ./syntax { Aggregate, Builtin, Expr, Form, Mistake, Span, Total }

// How deeply parentheses, calls, `not` and `-` may nest. Everything that walks a formula recurses,
// and does so on the host's stack.
pub const max_nesting = 64

// `own_column` is the one whose formula this is.
pub fn parse(formula: Str, names: Names, own_column: Size) -> Expr fails Mistake {
  var parser = Parser { input: scan.new(formula), names, own_column }
  root = parser.chain(:disjunction)
  if parser.input.skip_to_token() is not none { fail parser.expected("an operator") }
  root
}

type Parser { input: scan.Scanner, names: read Names, own_column: Size, nesting: Size = 0 }

// Reads one or more operands, joined by the operators of one level.
fn Parser.chain(edit self, level: Level) -> Expr fails Mistake {
  first = @operand(level)
  var operators = List<Operator>(), operands = List<Expr>()
  loop {
    start = @token_start()
    operator = @eat_operator(level) else break
    if level == :comparison and not operators.is_empty() {
      fail @mistake_since(start, "comparisons have to be joined by \"and\" or \"or\"")
    }

    operators.push(operator)
    operands.push(@operand(level))
  }

  last = operands.last() else return first
  span = Span { start: first.span.start, end: last.span.end }
  operands.insert(0, first)
  Expr { form: :chain(operators), operands, span }
}

fn Parser.operand(edit self, level: Level) -> Expr fails Mistake {
  match level {
    :disjunction => @chain(:conjunction)
    :conjunction => {
      start = @token_start()
      if @eat_keyword("not") { @prefixed(:negation, start, level) } else { @chain(:comparison) }
    }
    :comparison => @chain(:sum)
    :sum => @chain(:product)
    :product => {
      start = @token_start()
      if @input.eat("-") { @prefixed(:minus, start, level) } else { @atom(start) }
    }
  }
}

fn Parser.prefixed(edit self, take form: Form, start: Size, level: Level) -> Expr fails Mistake {
  @enter(start)
  operand = @operand(level)
  @nesting -= 1
  Expr { form, span: Span { start, end: operand.span.end }, operands: [operand] }
}

fn Parser.atom(edit self, start: Size) -> Expr fails Mistake {
  if @input.eat("(") {
    @enter(start)
    inner = @chain(:disjunction)
    @close("an operator or \")\"")
    return Expr { ..inner, span: @span_since(start) }
  }

  if @input.eat("\"") {
    text = @quoted(start, '"')
    return @leaf(:literal(:text(text)), start)
  }

  if @input.eat("[") {
    name = @quoted(start, ']')
    return @column(name, start)
  }

  if scanning.eat_numeral(edit @input) is some(numeral) { return @number(numeral) }

  word = copy @input.eat_chars_while(is_word_char)
  if word.is_empty() { fail @expected("a value") }

  match naming.kind_of(word) {
    :truth(holds) => @leaf(:literal(:boolean(holds)), start)
    :operator => fail @mistake_since(start, "expected a value, but found \"{word}\"")
    :name if @input.rest.trim_start().starts_with("(") => @call(word, start)
    :name => @column(word, start)
  }
}

inline fn Parser.number(self, take numeral: Numeral) -> Expr fails Mistake {
  literal = numeral.value
    else fail Mistake.of_syntax(numeral.span, "expected a number of at most {max_digits} digits")
  misreading.check(numeral, @input, @names, @own_column)
  @leaf(:literal(:number(literal)), numeral.span.start)
}

fn Parser.column(self, name: Str, start: Size) -> Expr fails Mistake {
  column = @names.columns.get(key(name)) else fail @unknown("column", name, start)
  @leaf(:column(column), start)
}

fn Parser.call(edit self, name: Str, start: Size) -> Expr fails Mistake {
  form: Form = if Builtin.named(key(name)) is some(builtin) {
    :builtin(builtin)
  } else if @names.functions.get(key(name)) is some(function) {
    :call(function)
  } else {
    // These come last, since callers could give their functions these names before there were
    // totals.
    aggregate = Aggregate.from_name(key(name)) else fail @unknown("function", name, start)
    return @total(aggregate, start)
  }

  _ = @input.eat_token("(")
  @enter(start)
  var operands = List<Expr>()
  if @input.skip_to_token() != ')' {
    operands.push(@chain(:disjunction))
    while @input.eat_token(",") { operands.push(@chain(:disjunction)) }
  }

  @close("an operator, \",\" or \")\"")
  Expr { form, operands, span: @span_since(start) }
}

fn Parser.total(edit self, aggregate: Aggregate, start: Size) -> Expr fails Mistake {
  _ = @input.eat_token("(")
  @enter(start)
  var operands: List<Expr> = [@named_column(:argument)]
  while @input.eat_token(",") { operands.push(@named_column(:argument)) }

  _ = @input.skip_to_token()
  has_condition = @eat_keyword("where")
  if has_condition { operands.push(@named_column(:condition)) }
  @close(if has_condition { "\")\" after the condition" } else { "\",\" or \")\"" })

  var columns = operands.map(operand => {
    :column(column) = operand.form else panic("those are mentions")
    column
  })

  condition = if has_condition { columns.pop() } else { none }
  total = Total { aggregate, column: columns[0], keys: copy columns[1..], condition }
  Expr { form: :total(total), operands, span: @span_since(start) }
}

// The parts of a total, and what each is told if it isn't a column's name.
table TotalPart | advice: Str {
  argument      | "a total takes only the names of columns: give this a column of its own"
  condition     | "a total takes only the names of columns: give the condition a column of its own"
}

fn Parser.named_column(edit self, total_part: TotalPart) -> Expr fails Mistake {
  start = @token_start()
  whole = Span { start, end: @argument_end() }
  if whole.end == start { fail @expected("a column's name") }

  if scanning.eat_numeral(edit @input) is some(numeral) {
    // The 2026 of `sum(2026)` needs brackets, and not a column of its own.
    if numeral.span == whole and numeral.value is not none {
      misreading.refuse_column_name(numeral, @names, @own_column)
    }
  } else if @eat_name(start) is some(name) and @span_since(start) == whole {
    return @column(name, start)
  }

  fail Mistake.of_syntax(whole, total_part.advice)
}

// Reads a name in brackets, or else a word. Returns none if that word isn't a plain name.
fn Parser.eat_name(edit self, start: Size) -> Text? fails Mistake {
  if @input.eat("[") { return @quoted(start, ']') }

  word = @input.eat_chars_while(is_word_char)
  if naming.is_plain_name(word) { word } else { none }
}

// Where the next argument ends, even if it makes no sense. `where` ends it only straight after a
// value, since anywhere else that word is a column's name.
fn Parser.argument_end(self) -> Size {
  var ahead = @input, end = @input.offset(), depth = 0, is_after_value = false
  while ahead.skip_to_token() is some(mark) and not (depth == 0 and mark is ',' | ')') {
    word = copy ahead.eat_chars_while(is_word_char)
    if depth == 0 and is_after_value and word.equals_no_case_ascii("where") { break }

    if word.is_empty() {
      if mark == '(' { depth += 1 }
      if mark == ')' { depth -= 1 }
      if mark is '"' | '[' { scanning.skip_quotation(edit ahead) } else { _ = ahead.next() }
      is_after_value = mark is ')' | '"' | '['
    } else {
      is_after_value = naming.kind_of(word) != :operator
    }

    end = ahead.offset()
  }

  end
}

// Reads up to the closing mark. Two of those together stand for one that's part of the text.
fn Parser.quoted(edit self, start: Size, mark: Ascii) -> Text fails Mistake {
  closing = "{Char(mark)}"
  var text = ""
  loop {
    text.add(@input.eat_until(mark))
    if not @input.eat(closing) {
      fail @mistake_since(start, "the closing {closing} is missing")
    }

    if not @input.eat(closing) { return text }
    text.push(mark)
  }
}

inline fn Parser.eat_operator(edit self, level: Level) -> Operator? {
  first = try @input.peek_byte()
  for spelling in operators.spellings_from(first) {
    if spelling.operator.level == level and @eat_symbol(spelling.symbol) {
      return spelling.operator
    }
  }

  none
}

// The symbol's first byte has to come next, so one that has no others needn't be compared.
inline fn Parser.eat_symbol(edit self, symbol: Str) -> Bool {
  if symbol.size == 1 { return @input.next() is not none }
  if symbol[0].is_letter() { @eat_keyword(symbol) } else { @input.eat(symbol) }
}

fn Parser.eat_keyword(edit self, keyword: Str) -> Bool {
  var ahead = @input
  if not ahead.eat_chars_while(is_word_char).equals_no_case_ascii(keyword) { return false }
  @input = ahead
  true
}

fn Parser.enter(edit self, start: Size) fails Mistake {
  if @nesting == max_nesting {
    fail @mistake_since(start, "this is nested more than {max_nesting} levels deep")
  }

  @nesting += 1
}

fn Parser.close(edit self, allowed: Str) fails Mistake {
  if not @input.eat_token(")") { fail @expected(allowed) }
  @nesting -= 1
}

fn Parser.token_start(edit self) -> Size {
  _ = @input.skip_to_token()
  @input.offset()
}

fn Parser.span_since(self, start: Size) -> Span { Span { start, end: @input.offset() } }

fn Parser.leaf(self, take form: Form, start: Size) -> Expr {
  Expr { form, operands: [], span: @span_since(start) }
}

fn Parser.mistake_since(self, start: Size, message: Str) -> Mistake {
  Mistake.of_syntax(@span_since(start), message)
}

fn Parser.unknown(self, what: Str, name: Str, start: Size) -> Mistake {
  Mistake {
    kind: :unknown_name,
    span: @span_since(start),
    message: "there's no {what} named \"{name}\"",
  }
}

// Points at the next word or character.
fn Parser.expected(edit self, wanted: Str) -> Mistake {
  start = @token_start()
  if @input.is_at_end() {
    return @mistake_since(start, "expected {wanted}, but the formula ends")
  }

  if @input.eat_chars_while(is_word_char).is_empty() { _ = @input.next() }
  @mistake_since(start, "expected {wanted}, but found \"{@input.text_since(start)}\"")
}
