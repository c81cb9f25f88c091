// A layout as text: a line for each row, and on it each key's tapped and held characters.
import ./alphabet
import ./alphabet { Symbol }
import ./keyboard { Stroke, stroke_count }
import ./layout { Layout }

// A file has the strokes in the order that they're numbered.
const strokes_per_key = 2
const strokes_per_row = 8

// Whether these bytes are the layout in exactly the form that's saved, with three for each key.
pub spec fn spells(bytes: [u8], layout: Layout) -> Bool {
  bytes.size == 48 and every at, byte in bytes { byte == byte_at(layout, at) }
}

spec fn byte_at(layout: Layout, at: Int) -> u8 {
  require 0 <= at < 48

  if at % 12 == 11 { return '\n' }
  if at % 3 == 2 { return ' ' }
  symbol = layout.symbols[at - at / 3]
  if symbol == alphabet.space { '_' } else { alphabet.characters[symbol] }
}

pub fn format(layout: Layout) -> Text {
  claim spells(result, layout)

  var text = ""
  for stroke, symbol in layout.symbols {
    invariant text.size == stroke + stroke / 2

    text.push(if symbol == alphabet.space { '_' } else { alphabet.characters[symbol] })
    if (stroke + 1) % strokes_per_key == 0 {
      text.push(if (stroke + 1) % strokes_per_row == 0 { '\n' } else { ' ' })
    }
  }

  text
}

// What a character stands for in a file.
pub fn symbol_of(character: Char) -> Symbol? {
  match character {
    '_' | '␣' => alphabet.space
    ' ' => none
    else => alphabet.symbol_of(character.lower_ascii())
  }
}

pub type Problem =
  | not_utf8
  | no_key(Char)
  | repeated(Char)
  | key_size
  | row_size
  | too_many_rows
  | too_few_rows

pub fn Problem.message(self) -> Text {
  match self {
    :not_utf8 => "it isn't UTF-8 text"
    :no_key(' ') => "the space is spelled _"
    :no_key(character) => "{quoted(character)} has no key"
    :repeated(character) => "{quoted(character)} appears twice"
    :key_size => "a key must have two characters"
    :row_size => "a row must have four keys"
    :too_many_rows => "there are more than four rows"
    :too_few_rows => "there are fewer than four rows"
  }
}

// A character beyond plain ASCII may be invisible, or look like one that has a key.
fn quoted(character: Char) -> Text {
  if character is '!'..='~' { return "\"{character}\"" }
  code = "U+{Int(character).hex(4).upper_ascii()}"
  if character.is_unsafe_to_print() { code } else { "\"{character}\" ({code})" }
}

pub data Mistake { problem: Problem, line: Int? }

pub fn Mistake.message(self) -> Text {
  if @line is some(line) { "line {line}: {@problem.message()}" } else { @problem.message() }
}

// Fails with the first mistake.
pub fn parse(bytes: [u8]) -> Layout {
  // What was saved is always accepted, and is the same layout.
  claim every saved: Layout {
    if spells(bytes, saved) { succeeds and result == saved }
  }

  var reader = Reader { layout: Layout.alphabetical() }, at = 0
  while at < bytes.size {
    invariant every saved: Layout {
      if spells(bytes, saved) { reader.has_read(saved, at) }
    }

    (character, size) = bytes.decode_char(at) else fail reader.mistake(:not_utf8)
    at += size
    match character {
      ' ' | '\t' => reader.end_key()
      '\n' => reader.end_line()
      '\r' if bytes.get(at) == '\n' => {}
      else => reader.place(character)
    }
  }

  reader.end_line()
  if reader.placed < stroke_count { fail Mistake { problem: :too_few_rows, line: none } }
  reader.layout
}

type Reader {
  layout: Layout,
  placed: Size = 0,  // The strokes before this one have the file's characters.
  on_key: Size = 0,
  on_line: Size = 0,
  line: Int = 1,
}

// Whether it's where this many bytes of a saved layout should leave it.
spec fn Reader.has_read(self, saved: Layout, count: Int) -> Bool {
  @placed == count - count / 3
    and @on_key == count % 3
    and @on_line == @placed - count / 12 * strokes_per_row
    and every stroke: Stroke {
      stroke >= @placed or @layout.symbols[stroke] == saved.symbols[stroke]
    }
}

fn Reader.mistake(self, problem: Problem) -> Mistake { Mistake { problem, line: @line } }

fn Reader.place(edit self, character: Char) {
  symbol = symbol_of(character) else fail @mistake(:no_key(character))
  if @on_key == strokes_per_key { fail @mistake(:key_size) }
  if @on_line == strokes_per_row { fail @mistake(:row_size) }
  if @placed == stroke_count { fail @mistake(:too_many_rows) }
  if @layout.strokes[symbol] < @placed { fail @mistake(:repeated(character)) }
  @layout.exchange(Stroke(@placed), @layout.strokes[symbol])
  @placed += 1
  @on_key += 1
  @on_line += 1
}

fn Reader.end_key(edit self) {
  if 0 < @on_key < strokes_per_key { fail @mistake(:key_size) }
  @on_key = 0
}

fn Reader.end_line(edit self) {
  @end_key()
  if 0 < @on_line < strokes_per_row { fail @mistake(:row_size) }
  @on_line = 0
  @line += 1
}
