// Reads the words of one line of a script, from left to right.

pub data ScriptError { line_number: Int, problem: Text }

pub type Line { pub readonly number: Int, words: List<Text>, position: Size = 0 }

// A comment runs from # to the end of the line.
pub fn Line.new(number: Int, text: Str) -> Line {
  line = Line { number, words: text.cut('#').0.words().map(word => "{word}") }
  if line.words.any(word => word.chars.any(char => char.is_unsafe_to_print())) {
    fail line.error("a word has a character that can't be printed")
  }

  line
}

pub fn Line.error(self, problem: Str) -> ScriptError {
  ScriptError { line_number: @number, problem }
}

// The error for a next word that isn't what's wanted.
pub fn Line.expected(self, wanted: Str) -> ScriptError {
  found = if @words.get(@position) is some(word) { "\"{word}\"" } else { "the end of the line" }
  @error("expected {wanted}, but found {found}")
}

pub fn Line.is_finished(self) -> Bool { @position == @words.size }

// Moves past the next word if it's this keyword.
pub fn Line.skip(edit self, keyword: Str) -> Bool {
  if @is_finished() or @words[@position] != keyword { return false }
  @position += 1
  true
}

pub fn Line.keyword(edit self, keyword: Str) {
  if not @skip(keyword) { fail @expected("\"{keyword}\"") }
}

pub fn Line.word(edit self, wanted: Str) -> Text {
  if @is_finished() { fail @expected(wanted) }
  @position += 1
  @words[@position - 1]
}

pub fn Line.whole_number(edit self, low: Int, high: Int) -> Int {
  claim if succeeds { low <= result <= high }

  if not @is_finished() and @words[@position].to_int() is some(number) and low <= number <= high {
    @position += 1
    return number
  }

  fail @expected("a number from {low} to {high}")
}
