import ../columns { Report }
import ../src/checker { Function }
import ../src/plan { Formula, Input }

// Compiles definitions such as "margin: price - cost", beside five inputs and two functions.
pub fn compile(definitions: [Str]) -> Report {
  inputs = [
    Input { name: "price", value_type: :number },
    Input { name: "cost", value_type: :number },
    Input { name: "currency", value_type: :text },
    Input { name: "paid", value_type: :boolean },
    Input { name: "due", value_type: :date },
  ]
  functions = [
    Function { name: "rate", parameters: [:text], result_type: :number },
    Function { name: "today", parameters: [], result_type: :date },
  ]
  formulas = definitions.map(definition => {
    (name, text) = definition.cut_text(": ")
    Formula { name, text: text else panic("a definition has a colon") }
  })

  Report.compile(inputs, formulas, functions)
}
