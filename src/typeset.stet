// Lays out the working and the table on the page.
import ./drawing { Drawing, Pen, Spot, rectangle }
import ./lettering { Font, wrapped }
import ./steps { Ink, Line, Step, Term }
import ./table_working { Column }

const body = Font {}
const line_height = 4.8
const fraction_height = 9.6
const indent = 8.0  // leaves room for a step's number
const space = 1.2

// Sets steps in a column, numbered from `first_number`. Prose wraps at `width`, but a formula is
// never broken, so a long one widens the column.
pub fn working(all: [Step], first_number: Int, width: F64) -> Drawing {
  var column = Drawing(), top = 0.0
  for index, step in all {
    block = set_step(step, first_number + index, width)
    column.place(Spot { x: 0.0, y: top }, block)
    top += block.height + 3.5
  }

  column
}

fn set_step(step: Step, number: Int, width: F64) -> Drawing {
  strong = Font { size: 3.8, color: step.ink.color, is_bold: true }
  badge = Font { size: if number < 100 { 3.1 } else { 2.0 }, color: "white", is_bold: true }
  var block = Drawing()
  block.dot(Spot { x: 2.7, y: 2.7 }, 2.7, step.ink.color)
  block.write("step", Spot { x: 2.7, y: 3.8 }, "{number}", badge, :middle)
  block.write("heading", Spot { x: indent, y: 4.0 }, step.heading, strong)

  (lead_in_x, rest_x) = (
    sign_position(step.lines[..step.lead_in], strong),
    sign_position(step.lines[step.lead_in..], strong),
  )
  var top = 5.6
  for index, line in step.lines {
    sign_x = if index < step.lead_in { lead_in_x } else { rest_x }
    match line {
      :prose(text) => for part in wrapped(text, body, width - indent) {
        block.write("prose", Spot { x: indent, y: top + 3.6 }, part, body)
        top += line_height
      }
      :equation(left, right) => {
        height = if (left + right).any(term => term is :over(_, _)) {
          fraction_height
        } else {
          line_height
        }

        baseline = top + height / 2.0 + 1.2
        set_terms(
          edit block,
          Spot { x: sign_x - width_of(left), y: baseline },
          left + [:run("=")] + right,
        )
        top += height
      }
      :answer(name, value) => {
        block.write("name", Spot { x: sign_x - space, y: top + 4.2 }, name, strong, :end)
        block.write("answer", Spot { x: sign_x, y: top + 4.2 }, value.with_sign(), strong)
        top += line_height + 0.8
      }
    }
  }

  block
}

// Where these lines' equals signs line up. An answer's name is in the font `strong`.
fn sign_position(lines: [Line], strong: Font) -> F64 {
  var widest = 0.0
  for line in lines {
    if line is :equation(left, _) { widest = max(widest, width_of(left)) }
    if line is :answer(name, _) { widest = max(widest, strong.width_of(name) + space) }
  }

  widest + (indent + 2.0)
}

fn width_of(terms: [Term]) -> F64 { terms.sum(term => term_width(term) + space) }

fn term_width(term: Term) -> F64 {
  match term {
    :run(text) => body.width_of(text)
    :over(top, bottom) => max(body.width_of(top), body.width_of(bottom)) + 1.0
  }
}

fn set_terms(edit block: Drawing, start: Spot, terms: [Term]) {
  var x = start.x
  for term in terms {
    end = x + term_width(term)
    middle = (x + end) / 2.0
    match term {
      :run(text) => block.write("term", Spot { x: middle, y: start.y }, text, body, :middle)
      :over(top, bottom) => {
        bar = start.y - 1.15
        block.write("term", Spot { x: middle, y: bar - 1.0 }, top, body, :middle)
        block.line([Spot { x, y: bar }, Spot { x: end, y: bar }], rule(0.2))
        block.write("term", Spot { x: middle, y: bar + 3.5 }, bottom, body, :middle)
      }
    }

    x = end + space
  }
}

fn rule(width: F64) -> Pen { Pen { role: "rule", color: Ink.plain.color, width } }

// Sets a table whose columns are equally long.
pub fn table_of(columns: [Column]) -> Drawing {
  strong = Font { is_bold: true }
  header_height = 11.0
  row_height = 6.5
  widths = columns.map(column => {
    var widest = max(strong.width_of(column.heading.0), body.width_of(column.heading.1))
    for cell in column.cells { widest = max(widest, body.width_of(cell)) }
    max(widest + 7.0, 22.0)
  })

  right = widths.sum()
  var grid = Drawing()
  for row in 0..columns[0].cells.size by 2 {
    top = header_height + F64(row) * row_height
    stripe = rectangle(Spot { x: 0.0, y: top }, Spot { x: right, y: top + row_height })
    grid.shape("stripe", stripe, "#eef4f8")
  }

  for y in [0.0, header_height, header_height + F64(columns[0].cells.size) * row_height] {
    grid.line([Spot { x: 0.0, y }, Spot { x: right, y }], rule(0.3))
  }

  var left = 0.0
  for index, column in columns {
    x = left + widths[index] / 2.0
    grid.write("header", Spot { x, y: 4.6 }, column.heading.0, strong, :middle)
    grid.write("header", Spot { x, y: 8.9 }, column.heading.1, body, :middle)
    for row, cell in column.cells {
      grid.write(
        "cell",
        Spot { x, y: header_height + F64(row) * row_height + 4.5 },
        cell,
        body,
        :middle,
      )
    }

    left += widths[index]
  }

  grid
}
