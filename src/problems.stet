// The mistakes that are found in a syllabus, each with its line number.

pub data Problem { line: Int, message: Text }
pub data Faulty { problems: List<Problem> }

pub fn Problem.new(line: Int, message: Str) -> Problem { Problem { line, message } }

// Each stage of reading and checking reports all that it finds, and then calls this. The next stage
// would only report the same mistakes in a confusing way.
pub fn stop_if_any(problems: [Problem]) {
  if not problems.is_empty() {
    fail Faulty { problems: problems.sorted_by(problem => problem.line) }
  }
}
