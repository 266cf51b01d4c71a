// What's wrong with an input file, and on which line if it's just one.
pub data Refusal { line: Int? = none, message: Text }
