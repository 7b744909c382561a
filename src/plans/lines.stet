// Splits a plan's text into lines with no comments, and places mistakes by those lines.

pub data PlanError { line: Int? = none, column: Int? = none, message: Text }

pub fn PlanError.describe(self) -> Text {
  line = @line else return @message
  column = @column else return "line {line}: {@message}"
  "line {line}, column {column}: {@message}"
}

// `text` has no comment, and no space at either end. `indent` is the space that came before it.
pub data Line { number: Int, indent: Text, text: Text }

pub fn Line.error(self, message: Str) -> PlanError { PlanError { line: @number, message } }

// The words that begin a declaration or a drawing.
pub type Keyword = pallet | minimum | carton | layer

pub fn Line.keyword(self) -> Keyword? { Keyword.from_name(try @text.words().first()) }

// An editor may start a new line at any of these, though `lines` doesn't.
fn is_line_break(c: Char) -> Bool {
  c is '\r' | '\u{b}' | '\u{c}' | '\u{85}' | '\u{2028}' | '\u{2029}'
}

// Returns what's left of a line once its comment is dropped.
fn without_comment(whole: Str, line_number: Int) -> Str {
  // Nothing is dropped, unless it begins with a `#` that starts the line or follows white space.
  claim if succeeds {
    whole.starts_with(result)
      and (result.size == whole.size or whole[result.size] == '#')
      and (result.size == whole.size or result.char_list().last_items(1).all(c => c.is_space()))
  }

  (content, some(_)) = whole.cut('#') else return whole
  if content.char_list().last() is some(before) and not before.is_space() {
    message = "`#` starts a comment, and a comment needs a space before it"
    fail PlanError { line: line_number, message }
  }

  content
}

// Blank lines are kept, since they end drawings. Lines that only hold a comment aren't.
pub fn split_lines(text: Str) -> List<Line> {
  var lines = List<Line>()
  for index, whole in text.trim_prefix("\u{feff}").lines() {
    if whole.trim().chars.any(is_line_break) {
      fail PlanError { line: index + 1, message: "a line has to end with LF or CR LF" }
    }

    content = without_comment(whole, index + 1)
    if content.is_blank() and content.size < whole.size { continue }
    indent = content[..content.size - content.trim_start().size]
    lines.push(Line { number: index + 1, indent, text: content.trim() })
  }

  lines
}
