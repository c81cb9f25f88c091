// Finds the words that are most awkward to type on a layout.
import unicode
import ./alphabet
import ./alphabet { Symbol }
import ./comfort
import ./keyboard { Stroke, finger_of, row_of }
import ./layout { Layout }
import ./shortlist
import ./writing { Writing }

pub data ClumsyWord {
  spelling: Text,
  uses: Int,
  penalty: Int,  // The total for the pairs inside the word.
  worst_pair: Text,
  reason: Text,
}

// Ranks by penalty per stroke, so that a word isn't clumsy just for being long. Among equals, the
// more common word comes first, and then the one that's first in the alphabet.
pub fn clumsiest(layout: Layout, writing: Writing, count: Size) -> List<ClumsyWord> {
  rank(layout, shortlist.contenders(layout, writing, count), count)
}

fn rank(layout: Layout, candidates: shortlist.WordUses, count: Size) -> List<ClumsyWord> {
  var words = candidates.filter_map((word, uses) => assess(layout, word, uses))
  words.sort_with((word, other) => word.comes_before(other))
  words.truncate(count)
  words
}

fn ClumsyWord.comes_before(self, other: ClumsyWord) -> Bool {
  if @rate().is_above(other.rate()) { return true }
  if other.rate().is_above(@rate()) { return false }
  if @uses != other.uses { @uses > other.uses } else { @spelling < other.spelling }
}

// A penalty per stroke.
data Rate { penalty: Int, strokes: Size }

fn ClumsyWord.rate(self) -> Rate { Rate { penalty: @penalty, strokes: @spelling.size } }

fn Rate.is_above(self, other: Rate) -> Bool {
  i128(@penalty) * other.strokes > i128(other.penalty) * @strokes
}

fn Rate.in_tenths(self) -> Text {
  tenths = (20 * @penalty + @strokes) / (2 * @strokes)  // A half is rounded up.
  "{tenths / 10}.{tenths % 10}"
}

// Returns none for a word that has no penalty.
fn assess(layout: Layout, word: [Symbol], uses: Int) -> ClumsyWord? {
  strokes = word.map(symbol => layout.strokes[symbol])
  penalties =
    List.filled_by(word.size - 1, at => Int(comfort.penalty(strokes[at], strokes[at + 1])))
  penalty = penalties.sum()
  if penalty == 0 { return none }
  worst = try penalties.find_max_by(pair_penalty => pair_penalty)
  ClumsyWord {
    spelling: alphabet.spell(word),
    uses,
    penalty,
    worst_pair: alphabet.spell(word[worst..worst + 2]),
    reason: reason(strokes[worst], strokes[worst + 1]),
  }
}

// Says why a pair has a penalty, given that it has one.
fn reason(first: Stroke, second: Stroke) -> Text {
  finger = finger_of(second)
  rows = (Int(row_of(second)) - Int(row_of(first))).abs()
  distance = rows.with_noun("row")
  if finger == finger_of(first) {
    if rows == 0 { "the same key twice" } else { "the {finger.name} finger moves {distance}" }
  } else if rows == 0 {
    "a roll toward the little finger"
  } else {
    "a jump of {distance}"
  }
}

const max_shown_letters = 24

pub fn describe(words: [ClumsyWord]) -> Text {
  if words.is_empty() { return "No word is clumsy on it.\n" }
  var rows: List<List<Text>> = [["clumsiest words", "uses", "penalty", "per stroke", "worst pair"]]
  for word in words {
    ellipsis = if word.spelling.size > max_shown_letters { "…" } else { "" }
    rows.push([
      "{word.spelling.first_bytes(max_shown_letters)}{ellipsis}",
      word.uses.with_commas(),
      word.penalty.with_commas(),
      word.rate().in_tenths(),
      "{word.worst_pair}: {word.reason}",
    ])
  }

  unicode.format_table(rows, [:left, :right, :right, :right, :left])
}
