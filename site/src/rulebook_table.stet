// A rulebook, as testers read it.
import fields
import extra/data_table
import ../../share/rulebook { Condition, Rulebook }
import ./wording

// `number` is "Else" for the last line, whose conditions are all "any".
data Line { number: Text, conditions: List<Text>, answer: Text }

Line is fields.Fields

pub view RulebookTable(rulebook: Rulebook) {
  live columns = [data_table.column("number", "Rule", sortable: false)]
    + input_columns(rulebook)
    + [data_table.column("answer", "Answer", sortable: false)]
  live table = data_table.table(lines(rulebook), line => line.number, @columns)

  <data_table.Table table={@table} label="Rulebook" class="rulebook compact" cards={false}>
    view cell(line, field) {
      if field == "answer" {
        <AnswerChip rulebook={rulebook} answer={line.answer}/>
      } else if line.conditions.get(field.to_int() else -1) is some(text) {
        <span class.muted={text == "any"}>{text}</span>
      } else {
        <span class="muted">{line.number}</span>
      }
    }
  </data_table.Table>
  <p class="muted">
    "Read from the top. The first rule that matches gives the answer, and limits include their ends."
  </p>
}

// A column for each input, whose field is that input's position.
pub fn input_columns(rulebook: Rulebook) -> List<data_table.Column> {
  List.filled_by(rulebook.inputs.size, at => {
    data_table.column("{at}", rulebook.inputs[at].name, has_data: false)
  })
}

fn lines(rulebook: Rulebook) -> List<Line> {
  var found = List<Line>()
  for at, rule in rulebook.rules {
    conditions = rule.conditions.map(wording.condition_text)
    found.push(Line { number: "{at + 1}", conditions, answer: rule.answer })
  }

  anything = rulebook.inputs.map(_ => wording.condition_text(Condition {}))
  found.push(Line { number: "Else", conditions: anything, answer: rulebook.otherwise })
  found
}

// Each of a rulebook's answers has the same color wherever it's shown.
pub view AnswerChip(rulebook: Rulebook, answer: Str) {
  <span class="answer" style.--hue="{hue_of(rulebook, answer)}">{answer}</span>
}

// Stepping by the golden angle keeps neighboring answers far apart, however many there are.
pub fn hue_of(rulebook: Rulebook, answer: Str) -> Int {
  position = rulebook.answers().find_where(it => it == answer) else 0
  (240 + position * 137) % 360
}
