// The syntax of one line of an estuary file: a keyword, some names, and fields.
//
//   link Head "Middle Basin" flow=2/9 mixing=15  # a comment

pub data Mistake { line: Int, message: Text }

// Fields are taken out as they're understood, so that `finish` can refuse any that are left.
pub type Statement {
  pub readonly line: Int,
  pub readonly keyword: Text,
  pub readonly names: List<Text> = [],
  fields: Map<Text, Text> = Map(),
}

// `field` is the part before an equals sign.
data Word { field: Text? = none, text: Text = "" }

fn split_words(text: Str, line: Int) -> List<Word> {
  var words = List<Word>(), current: Word? = none, is_quoted = false
  for char in text.chars {
    if char == '#' and current is none { break }  // A comment can't begin inside a word.
    if not is_quoted and char.is_space() {
      if current.take() is some(word) { words.push(word) }
      continue
    }

    if char.is_unsafe_to_print() {
      fail Mistake { line, message: "control characters are only allowed in comments" }
    }

    var word = current.take() else Word {}
    if char == '"' {
      is_quoted = not is_quoted
    } else if char == '=' and not is_quoted and word.field is none {
      word = Word { field: word.text }
    } else {
      word.text.push_char(char)
    }

    current = word
  }

  if is_quoted { fail Mistake { line, message: "a quote isn't closed" } }
  if current is some(word) { words.push(word) }
  words
}

// Returns none for a line that's blank or only a comment.
pub fn Statement.parse(text: Str, line: Int) -> Statement? {
  words = split_words(text, line)
  first = try words.first()
  if first.field is some(field) {
    fail Mistake { line, message: "a line can't begin with a field, such as {field}=" }
  }

  var statement = Statement { line, keyword: first.text }
  for word in words[1..] {
    if word.field is some(field) {
      if statement.fields.has(field) { fail statement.mistake("{field}= is given twice") }
      statement.fields[field] = word.text
    } else {
      if word.text.is_blank() { fail statement.mistake("a name can't be blank") }
      statement.names.push(word.text)
    }
  }

  statement
}

pub fn Statement.mistake(self, message: Str) -> Mistake { Mistake { line: @line, message } }

pub fn Statement.has(self, field: Str) -> Bool { @fields.has(field) }

pub fn Statement.take_field(edit self, field: Str) -> Text {
  @fields.swap_remove(field) else fail @mistake("this {@keyword} line needs {field}=")
}

pub fn Statement.finish(self) {
  if @fields.keys().first() is some(field) {
    fail @mistake("{field}= isn't a field of {@keyword} lines")
  }
}
