// Turns someone's writing into the symbols that they would type.
import text_search
import unicode
import ./alphabet
import ./alphabet { Symbol }
import ./digest
import ./digest { Passage }

pub type Writing {
  pub readonly symbols: List<Symbol>,
  pub readonly passages: List<Passage>,  // What the scorer reads in place of the symbols.
  pub readonly counts: [Size; alphabet.size],  // How often each symbol occurs.
  pub readonly keyless_count: Size,  // The characters that have no key, apart from white space.
}

// Case and accents are ignored. A run of white space and characters that have no key is typed as
// one space, or as nothing at the start or the end.
pub fn Writing.new(text: Str) -> Writing {
  var symbols = List<Symbol>(), keyless_count: Size = 0, is_space_due = false
  for character in text_search.fold(text).chars {
    if character.is_space() {
      is_space_due = true
    } else if alphabet.symbol_of(character) is some(symbol) {
      if is_space_due and not symbols.is_empty() { symbols.push(alphabet.space) }
      symbols.push(symbol)
      is_space_due = false
    } else if not unicode.is_default_ignorable(character) {
      keyless_count += 1
      is_space_due = true
    }
  }

  var counts = [Size(0); alphabet.size]
  for symbol in symbols { counts[symbol] += 1 }
  var pairs = [Size(0); digest.pair_count]
  for at in 1..symbols.size { pairs[digest.pair_index(symbols[at - 1], symbols[at])] += 1 }
  passages = if symbols.first() is some(opening) { digest.condense(opening, pairs) } else { [] }
  Writing { symbols, passages, counts, keyless_count }
}

pub fn Writing.letter_count(self) -> Int { @counts[..alphabet.space].sum() }
