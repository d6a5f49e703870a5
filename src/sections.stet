// The sections of a worked sheet, and the steps in each.
import ./graph_working
import ./problem { Problem }
import ./question_working
import ./refusal { Refusal }
import ./steps { Step }
import ./table_working

pub table Section | heading: Str {
  totals          | "The finished table"
  histogram       | "Histogram and mode"
  polygon         | "Frequency polygon"
  curves          | "Cumulative curves, median and quartiles"
  questions       | "Questions from the curve"
}

// Returns the sections that `only` names, or if it's empty, all that the table has.
pub fn choose(solved: Problem, only: [Section]) -> List<Section> {
  has_questions = not solved.answers.is_empty()
  if only.is_empty() {
    return Section.all.filter(section => section != :questions or has_questions)
  }

  if only.has(:questions) and not has_questions {
    fail Refusal {
      message: "the table has no questions. To ask one, add a line such as ask: percentile 90",
    }
  }

  Section.all.filter(section => only.has(section))
}

// Returns the steps that go beside each of the section's figures.
pub fn Section.steps_by_figure(self, solved: Problem) -> List<List<Step>> {
  places = solved.entry.places
  match self {
    :totals => [table_working.steps_for(solved)]
    :histogram => [graph_working.histogram_steps(solved.data, places)]
    :polygon => [graph_working.polygon_steps(solved.data)]
    :curves => [graph_working.curve_steps(solved.data, places)]
    :questions => question_working.steps_by_graph(solved.data, solved.answers, places)
  }
}

// The working alone, with its steps numbered from 1.
pub fn plain_text(solved: Problem, sections: [Section]) -> Text {
  var paragraphs = List<Text>()
  for section in sections {
    for beside in section.steps_by_figure(solved) {
      for step in beside { paragraphs.push(step.plain_text(paragraphs.size + 1)) }
    }
  }

  paragraphs.join("\n")
}
