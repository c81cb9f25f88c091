import sim
import text_search
import unicode

fn typed(text: Str) -> Text { alphabet.spell(Writing(text).symbols()) }

test "case and accents are ignored" {
  expect typed("Naïve CAFÉ, cafe\u{301}?") == "naive cafe, cafe?"
  expect typed("Don’t") == "don't"
}

test "a tone mark or a tie doesn't split a word" {
  expect typed("o\u{1dc4}ko t\u{fe20}s\u{fe21}ar") == "oko tsar"
}

test "every mark in Unicode's five blocks of combining accents is ignored" {
  (first, last) =
    each((0x300, 0x36f), (0x1ab0, 0x1aff), (0x1dc0, 0x1dff), (0x20d0, 0x20ff), (0xfe20, 0xfe2f))
  var word = "a"
  for code in first..=last {
    mark = Char.of(u32(code)) else panic("these aren't surrogates")
    if unicode.category(mark) is not :unassigned { word.push_char(mark) }
  }

  expect typed("{word}b") == "ab"
  expect Writing(word).keyless_count == 0
}

// These are NOTES.md's lists. They rest on text_search.fold, which a later Stet may change.
const apostrophes = "'\u{2bb}\u{2bc}\u{2018}\u{2019}\u{2032}\u{ff07}"
const dashes = "-\u{2010}\u{2011}\u{2012}\u{2013}\u{2014}\u{2212}\u{ff0d}"

test "each listed apostrophe and dash is typed as the plain one" {
  expect typed(apostrophes) == "'".repeat(7)
  expect typed(dashes) == "-".repeat(8)
}

test "no other character in Unicode is typed as an apostrophe or a dash" {
  plane = each(0..17)
  var others = ""
  for code in plane << 16..(plane + 1) << 16 {
    character = Char.of(u32(code)) else continue
    if not (apostrophes.chars.has(character) or dashes.chars.has(character)) {
      others.push_char(character)
    }
  }

  spelled = typed(others)
  expect not spelled.has('\'') and not spelled.has('-')
}

test "a ligature is its letters, and a full-width character is the ordinary one" {
  expect typed("Straße Æsop œuvre ﬃ") == "strasse aesop oeuvre ffi"
  expect typed("Ｏｋ，ｓｏ．．？") == "ok,so..?"
}

test "a run of gaps is one space, and there's none at either end" {
  expect typed("  one \r\n\ttwo\u{a0}three (4) five!\n") == "one two three five"
  expect typed(each("", " \n", "1984", "привет")) == ""
}

test "an invisible character doesn't split a word" {
  expect typed("\u{feff}key\u{ad}board") == "keyboard"
}

test "letters and characters with no key are counted" {
  writing = Writing("\u{feff}Room 101,\u{a0}please!\n")
  expect writing.letter_count() == 10
  expect writing.keyless_count == 4
}

test "what was typed reads back the same" (text: Text) { expect typed(typed(text)) == typed(text) }

fn is_accent(character: Char) -> Bool { unicode.category(character).label is "Mn" | "Me" }

// Reads a character at a time. Returns the symbols, and how many characters have no key.
fn plain_read(text: Str) -> (List<Symbol>, Size) {
  var symbols = List<Symbol>(), keyless_count: Size = 0, is_space_due = false
  for character in text_search.fold(text).chars {
    if character.is_space() {
      is_space_due = true
    } else if alphabet.symbol_of(character) is some(symbol) {
      if is_space_due and not symbols.is_empty() { symbols.push(space) }
      symbols.push(symbol)
      is_space_due = false
    } else if not (unicode.is_default_ignorable(character) or is_accent(character)) {
      keyless_count += 1
      is_space_due = true
    }
  }

  (symbols, keyless_count)
}

// A passage has no `==`, since some of its fields are only for proofs. These are all the others.
fn contents(
  passages: [Passage],
) -> List<([Symbol; digest.block_size], List<digest.Block>, digest.Uses)> {
  passages.map(passage => (passage.start, passage.blocks, passage.uses))
}

// Reads the text in pieces of up to `piece_bytes`, where it can be cut that small.
fn expect_plain(text: Str, piece_bytes: Size = 1 << 20) {
  writing = (Draft.read(text, piece_bytes) else panic("a character was cut")).finish()
  (symbols, keyless_count) = plain_read(text)
  expect writing.symbols() == symbols
  expect writing.keyless_count == keyless_count
  var counts = [Size(0); alphabet.size], pairs = [Size(0); digest.pair_count]
  for at, symbol in symbols {
    counts[symbol] += 1
    if at > 0 { pairs[pair_index(symbols[at - 1], symbol)] += 1 }
  }

  expect writing.counts == counts
  if symbols.first() is some(opening) {
    expect contents(writing.passages) == contents(digest.condense(opening, pairs))
  }
}

const fragments: List<Text> = [
  "the",
  "Quick",
  "x",
  " ",
  " ",
  "  ",
  "\r\n",
  ", ",
  "'",
  "-",
  "1984",
  "@[`\{",
  "é",
  "ß",
  "ﬃ",
  "’",
  "“",
  "\u{301}",
  "\u{1dc4}",
  "\u{ad}",
  "\u{a0}",
  "\u{85}",
  "и",
  "\u{306}",
  "хР",
  "東京",
  "😀",
]

test "any mix of characters, cut anywhere, is read the plain way" (count: u8, piece_bytes: u8) {
  text = List.filled_by(count, _ => sim.one_of(fragments)).join("")
  trace(text)
  expect_plain(text)
  expect_plain(text, piece_bytes)
}

test "drafts are joined by a space" (texts: List<Text>) {
  var draft = Draft()
  for text in texts { draft.append(Draft.read(text) else panic("a Text is UTF-8")) }
  (joined, whole) = (draft.finish(), Writing(texts.join(" ")))
  expect joined.symbols() == whole.symbols()
  expect contents(joined.passages) == contents(whole.passages)
  expect joined.counts == whole.counts and joined.keyless_count == whole.keyless_count
}

test "any text is read the plain way" (text: Text) { expect_plain(text) }

test "every ASCII character is read the plain way, in a block and after one" {
  ascii = List.filled_by(128, byte => "e{Char(u8(byte))}\u{306}").join("")
  expect_plain(ascii)
  expect_plain(ascii.replace("\u{306}", "") + "x".repeat(64))
}

test "a character that isn't ASCII may fall in any lane" {
  expect_plain("{"a;".repeat(70).first_bytes(each(0..=130))}é{"b!".repeat(40)}")
}

test "bytes that aren't UTF-8 are refused, wherever they are" {
  bad: List<u8> =
    each([0xe9], [0x80], [0xe2, 0x80], [0xc3, 0xa9, 0xa9], [0xc0, 0xaf], [0xed, 0xa0, 0x80])
  expect Draft.read(concat(["a".repeat(each(0, 63, 64)), bad, "b".repeat(each(0, 70))])) is none
}
