// A rulebook, as testers read it.
import fields
import extra/data_table
import ../../share/rulebook { Condition, Rulebook }
import ./tables { input_cells, input_columns }
import ./wording

// `number` is "Else" for the last line, whose conditions are all "any".
data Line { number: Text, input_1: Text, input_2: Text, input_3: Text, answer: Text }

Line is fields.Fields

pub view RulebookTable(rulebook: Rulebook) {
  live columns = [data_table.column("number", "Rule", sortable: false)]
    + input_columns(rulebook)
    + [data_table.column("answer", "Answer", sortable: false)]
  live table = data_table.table(lines(rulebook), line => line.number, @columns)

  <data_table.Table table={@table} label="Rulebook" class="rulebook compact" cards={false}>
    view cell(line, field) {
      match field {
        "number" => <span class="muted">{line.number}</span>
        "answer" => <AnswerChip rulebook={rulebook} answer={line.answer}/>
        else => {
          condition = @table.cell_text(line, field)
          <span class.muted={condition == "any"}>{condition}</span>
        }
      }
    }
  </data_table.Table>
  <p class="muted">
    "Read from the top. The first rule that matches gives the answer, and limits include their ends."
  </p>
}

fn lines(rulebook: Rulebook) -> List<Line> {
  var found = List<Line>()
  for at, rule in rulebook.rules {
    found.push(line_of("{at + 1}", rule.conditions, rule.answer))
  }

  found.push(line_of("Else", rulebook.inputs.map(_ => Condition {}), rulebook.otherwise))
  found
}

fn line_of(number: Str, conditions: [Condition], answer: Str) -> Line {
  (input_1, input_2, input_3) = input_cells(conditions.map(wording.condition_text))
  Line { number, input_1, input_2, input_3, answer }
}

// Each of a rulebook's answers has the same color wherever it's shown.
pub view AnswerChip(rulebook: Rulebook, answer: Str) {
  live color = color_of(rulebook, answer)

  <span class="answer" style.--hue="{@color.hue}" style.--depth="{@color.depth}">{answer}</span>
}

// `depth` goes from 0, which is closest to the page's own color, to 2.
pub data AnswerColor { hue: Int, depth: Int }

// Hue alone can't keep seven soft colors apart, so those that are near in hue differ in depth.
// There's one for each of 12 rules and the last line, and the most distinct come first.
const colors = [
  AnswerColor { hue: 240, depth: 0 },  // blue
  AnswerColor { hue: 17, depth: 0 },   // pink
  AnswerColor { hue: 154, depth: 0 },  // green
  AnswerColor { hue: 300, depth: 2 },  // purple
  AnswerColor { hue: 100, depth: 1 },  // yellow
  AnswerColor { hue: 45, depth: 2 },   // orange
  AnswerColor { hue: 195, depth: 2 },  // teal
  AnswerColor { hue: 340, depth: 1 },
  AnswerColor { hue: 145, depth: 2 },
  AnswerColor { hue: 250, depth: 2 },
  AnswerColor { hue: 80, depth: 0 },
  AnswerColor { hue: 0, depth: 2 },
  AnswerColor { hue: 300, depth: 0 },
]

pub fn color_of(rulebook: Rulebook, answer: Str) -> AnswerColor {
  colors[rulebook.answers().find_where(it => it == answer) else 0]
}
