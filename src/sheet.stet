// Puts the sections on one page, each with its figures on the left and its working on the right.
import ./drawing { Drawing, Pen, Spot }
import ./graphs
import ./lettering { Font }
import ./problem { Problem }
import ./sections { Section }
import ./table_working
import ./typeset

// The page is as wide as A4 on its side, unless very long numbers need more.
const page_width = 297.0
const margin = 10.0
const gutter = 8.0
const max_working_width = 125.0

pub fn svg(solved: Problem, chosen: [Section]) -> Text {
  title = solved.entry.title else "Grouped data"
  title_font = Font { size: 6.5, is_bold: true }
  var page = Drawing()
  for index, line in lettering.fitted(title, title_font, page_width - 2.0 * margin) {
    page.write("title", Spot { x: margin, y: margin + 5.0 + 8.0 * F64(index) }, line, title_font)
  }

  var step_number = 1
  for section in chosen {
    top = page.height + 11.0
    page.write("section", Spot { x: margin, y: top - 2.0 }, section.heading, Font {
      size: 4.6,
      is_bold: true,
    })

    page.line([Spot { x: margin, y: top }, Spot { x: page_width - margin, y: top }], Pen {
      role: "rule",
      color: "#9aa5b1",
      width: 0.3,
    })

    figures = figures_for(section, solved)
    widest = figures.map(figure => figure.width).max() else panic("a chosen section has a figure")
    left = margin + widest + gutter
    width = (page_width - margin - left).clamp(min_working_width(section), max_working_width)
    for i, steps in section.steps_by_figure(solved) {
      y = if i == 0 { top + 4.0 } else { page.height + gutter }
      page.place(Spot { x: margin, y }, figures[i])
      page.place(Spot { x: left, y }, typeset.working(steps, step_number, width))
      step_number += steps.size
    }
  }

  page.reach(Spot { x: page.width + margin, y: page.height + margin })
  page.svg(title)
}

// The questions' graphs are wider than the others, by the margin that has their heights.
fn min_working_width(section: Section) -> F64 {
  if section is :questions { 70.0 } else { 88.0 }
}

fn figures_for(section: Section, solved: Problem) -> List<Drawing> {
  variable = solved.entry.variable else "Value"
  places = solved.entry.places
  match section {
    :totals => [typeset.table_of(table_working.columns(solved))]
    :histogram => [graphs.histogram_of(solved.data, variable, places)]
    :polygon => [graphs.polygon_of(solved.data, variable)]
    :curves => [graphs.curves_of(solved.data, variable, places)]
    :questions => graphs.questions_of(solved.data, solved.answers, variable, places)
  }
}
