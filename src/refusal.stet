// Why a table can't be drawn, in words for the teacher who wrote it.
pub data Refusal { message: Text }

pub fn at_line(line_number: Int, message: Str) -> Refusal {
  Refusal { message: "line {line_number}: {message}" }
}
