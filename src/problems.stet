// A mistake in the file, as it's told to the user.

pub data Problem { line: Int, message: Text }

pub fn contract_problem(line: Int, id: Str, complaint: Str) -> Problem {
  Problem { line, message: "contract \"{id}\" {complaint}" }
}
