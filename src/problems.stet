// What's wrong with the descriptions, and where.

pub data Location { file: Text, line: Int }
pub data Problem { at: Location, message: Text }

// The failure of a step that can't go on. It has all that the step found, so that a family can mend
// several lines at once.
pub data Mistakes { problems: List<Problem> }

pub Location is Shown {
  fn text(self) -> Text { "{@file}:{@line}" }
}

pub Problem is Shown {
  fn text(self) -> Text { "{@at}: {@message}" }
}

pub fn Location.problem(self, message: Str) -> Problem { Problem { at: self, message } }

pub fn stop_if_any(problems: [Problem]) {
  if problems.is_empty() { return }
  fail Mistakes { problems: problems.sorted_by(problem => (problem.at.file[..], problem.at.line)) }
}
