// The sections of a worked sheet, and the steps in each.
import ./graph_working
import ./problem { Problem }
import ./steps { Step }
import ./table_working

pub table Section | heading: Str {
  totals          | "The finished table"
  histogram       | "Histogram and mode"
  polygon         | "Frequency polygon"
  curves          | "Cumulative curves, median and quartiles"
}

pub fn Section.steps(self, solved: Problem) -> List<Step> {
  match self {
    :totals => table_working.steps_for(solved)
    :histogram => graph_working.histogram_steps(solved.data)
    :polygon => graph_working.polygon_steps(solved.data)
    :curves => graph_working.curve_steps(solved.data)
  }
}

// The working alone, with its steps numbered from 1.
pub fn plain_text(solved: Problem, sections: [Section]) -> Text {
  var paragraphs = List<Text>()
  for section in sections {
    for step in section.steps(solved) { paragraphs.push(step.plain_text(paragraphs.size + 1)) }
  }

  paragraphs.join("\n")
}
