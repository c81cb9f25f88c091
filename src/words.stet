// What a word is, and which of two is clumsier. The shortlist is proved against these.
part proofs/words

import ./alphabet
import ./alphabet { Symbol, is_letter, space }
import ./comfort
import ./layout { Strokes }
import ./typing

pub type Word = List<Symbol>

// A word is a run of letters, with any apostrophes that are inside it.
pub inline fn is_in_word(symbol: Symbol) -> Bool {
  is_letter(symbol) | (symbol == alphabet.apostrophe)
}

// Every word in order, as often as it's used.
pub spec fn words_in(symbols: [Symbol]) -> List<Word> { finished_words(symbols + [space]) }

// Leaves out a word that may go on after these symbols.
pub spec fn finished_words(symbols: [Symbol]) -> List<Word> {
  last = symbols.last() else return []
  earlier = symbols[..symbols.size - 1]
  word = trimmed(last_run(earlier))
  if is_in_word(last) or word.size == 0 {
    finished_words(earlier)
  } else {
    finished_words(earlier) + [word]
  }
}

// The letters and apostrophes that end these symbols.
pub spec fn last_run(symbols: [Symbol]) -> List<Symbol> {
  claim result.size <= symbols.size and result == symbols[symbols.size - result.size..]
  claim every at in symbols.size - result.size..symbols.size { is_in_word(symbols[at]) }
  claim result.size == symbols.size or not is_in_word(symbols[symbols.size - result.size - 1])

  last = symbols.last() else return []
  if is_in_word(last) { last_run(symbols[..symbols.size - 1]) + [last] } else { [] }
}

// Takes the apostrophes off each end of a run.
pub spec fn trimmed(run: [Symbol]) -> Word {
  opaque

  claim result.size <= run.size

  first = run.find_where(symbol => is_letter(symbol)) else return []
  last = run.find_last_where(symbol => is_letter(symbol)) else return []
  run[first..last + 1]
}

// The total for the pairs inside a word.
pub spec fn penalty_in(strokes: Strokes, word: [Symbol]) -> Int {
  claim result >= 0

  if word.size < 2 { return 0 }
  last_pair = comfort.penalty_of(strokes, word[word.size - 2], word[word.size - 1])
  penalty_in(strokes, word[..word.size - 1]) + last_pair
}

// Whether the first has more penalty per stroke.
pub spec fn is_clumsier(strokes: Strokes, word: [Symbol], other: [Symbol]) -> Bool {
  opaque
  penalty_in(strokes, word) * other.size > penalty_in(strokes, other) * word.size
}
