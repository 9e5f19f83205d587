// What's wrong with a file. Its readers gather as many mistakes as they can, so that those can be
// mended in one go.

// A row is numbered as a spreadsheet shows it.
pub data Mistake { row: Int, message: Text }
pub data Mistakes { all: List<Mistake> }

pub fn Mistakes.lines(self) -> List<Text> {
  @all.map(mistake => "row {mistake.row}: {mistake.message}")
}

pub fn one_mistake(row: Int, message: Str) -> Mistakes {
  Mistakes { all: [Mistake { row, message }] }
}

pub fn stop_at(mistakes: [Mistake]) {
  if not mistakes.is_empty() {
    fail Mistakes { all: mistakes.sorted_by(mistake => mistake.row) }
  }
}
