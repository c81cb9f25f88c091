// Counts the uses of the words that could be among the clumsiest. Vector instructions pass over the
// rest, which are nearly all of them.
part proofs/shortlist

import masks
import parallel
import ./alphabet
import ./alphabet { Symbol, space }
import ./digest { block_size }
import ./layout { Layout, Strokes }
import ./packed { Packed }
import ./score
import ./windows
import ./windows { Bar, max_bar, next_window, reach, stride }
import ./words
import ./words {
  Word, finished_words, is_clumsier, is_in_word, last_run, penalty_in, trimmed, words_in,
}
import ./writing { Writing, are_pieces, joined }

pub type WordUses = Map<Word, Int>

// A word is mild if it has no penalty, or `count` of the listed words are clumsier.
pub spec fn is_mild(word: [Symbol], uses: WordUses, strokes: Strokes, count: Int) -> Bool {
  opaque
  penalty_in(strokes, word) == 0
    or uses.keys().count(other => is_clumsier(strokes, other, word)) >= count
}

// Only words that were written are listed, and each that isn't mild is listed with all its uses.
pub spec fn is_shortlist(uses: WordUses, strokes: Strokes, count: Int, written: [Word]) -> Bool {
  every word: Word {
    (not uses.has(word) or 0 < uses[word] <= written.count_of(word))
      and ((uses.get(word) else 0) == written.count_of(word) or is_mild(word, uses, strokes, count))
  }
}

const max_parts = 4

pub fn contenders(layout: Layout, writing: Writing, count: Size) -> WordUses {
  claim is_shortlist(result, layout.strokes, count, words_in(writing.typed()))

  pieces = writing.pieces
  share = max(pieces.size.ceil_div(max_parts), 1)
  parts = parallel.filled_by(
    pieces.size.ceil_div(share),
    part => contenders_in(layout.strokes, pieces[part * share..].first_items(share), count),
  )

  var uses = Map<Word, Int>()
  for part, more in parts {
    spec earlier = pieces.first_items(part * share)

    invariant is_shortlist(uses, layout.strokes, count, words_of(earlier))

    spec before = uses
    spec these = pieces[part * share..].first_items(share)
    add_uses(edit uses, more)
    prove pieces.first_items((part + 1) * share) == earlier + these
    proof shortlists_add_up(
      layout.strokes,
      count,
      before,
      words_of(earlier),
      more,
      words_of(these),
      uses,
    )
  }

  proof {
    pieces_have_every_word(pieces)
    words.squeezing_keeps_words(joined(pieces))
  }

  uses
}

fn add_uses(edit uses: WordUses, more: WordUses) {
  claim is_sum(uses, old uses, more)

  for word, count in more {
    invariant every other: Word {
      added = if _rest.has(other) { none } else { more.get(other) }
      uses.has(other) == ((old uses).has(other) or added is not none)
        and (uses.get(other) else 0) == ((old uses).get(other) else 0) + (added else 0)
    }

    uses.get_or_insert(word, 0) += count
  }
}

fn contenders_in(strokes: Strokes, pieces: [Packed], count: Size) -> WordUses {
  claim is_shortlist(result, strokes, count, words_of(pieces))

  var list = Shortlist { strokes: proof_only(strokes), places: score.places_of(strokes), count }
  for at, piece in pieces { list.add_piece(proof_only(words_of(pieces[..at])), piece) }

  list.uses
}

// A word's *clumsiness* is its penalty per stroke times this, rounded down. The rounding can only
// make a tie, which keeps a word on the list.
const scale = 1024

spec fn clumsiness_of(strokes: Strokes, word: [Symbol]) -> Int {
  opaque
  penalty_in(strokes, word) * scale / max(word.size, 1)
}

type Shortlist {
  strokes: ProofOnly<Strokes>,
  places: score.Places,
  count: Size,
  uses: WordUses = Map(),
  highest: List<Int> = [],  // The clumsiness of the top `count` words so far, from the top down.
}
  claim score.are_places_of(@places, @strokes)
  claim are_highest(@highest, @uses, @strokes)

spec fn Shortlist.covers(self, written: [Word]) -> Bool {
  is_shortlist(@uses, @strokes, @count, written)
}

// A word with less clumsiness than this is already beaten by enough others.
fn Shortlist.bar(self) -> Int {
  if @count == 0 { Int.max_value() } else { @highest.get(@count - 1) else 0 }
}

// Adds the word that ends these symbols. `seen` are the words before it.
fn Shortlist.add_last_word(edit self, seen: ProofOnly<List<Word>>, symbols: [Symbol]) {
  proved require @covers(seen)
  claim @covers(seen + last_word(symbols)) and @has_grown_from(old self)

  gap = symbols.find_last_where(symbol => not is_in_word(symbol)) else -1
  run = symbols[gap + 1..]
  prove run == last_run(symbols)
  first = run.find_where(alphabet.is_letter) else return
  last = run.find_last_where(alphabet.is_letter) else return
  @add_word(seen, run[first..last + 1])
}

fn Shortlist.add_word(edit self, seen: ProofOnly<List<Word>>, word: [Symbol]) {
  proved require @covers(seen) and word.size > 0
  claim @covers(seen + [word]) and @has_grown_from(old self)

  var penalty = 0
  for at in 1..word.size {
    invariant penalty == penalty_in(@strokes, word[..at])

    proof score.penalty_is_plain(@places, @strokes, word[at - 1], word[at])
    penalty += score.penalty(@places[word[at - 1]], @places[word[at]])
  }

  clumsiness = penalty * scale / word.size
  prove clumsiness == clumsiness_of(@strokes, word)
  if penalty == 0 or clumsiness < @bar() {
    proof under_the_bar_is_mild(self, word)
    return
  }

  edit uses = @uses.get_or_insert(word, 0)
  uses += 1
  if uses == 1 {
    rank = @highest.partition_point(other => other >= clumsiness)
    @highest.insert(rank, clumsiness)
    proof a_new_word_takes_its_rank(old self, word, rank, @highest, @uses)
    @highest.truncate(@count)
  }

  proof mild_words_stay_mild(@strokes, @count, old @uses, @uses)
}

fn Shortlist.add_piece(edit self, seen: ProofOnly<List<Word>>, piece: Packed) {
  proved require @covers(seen)
  claim @covers(seen + words_in(piece.symbols())) and @has_grown_from(old self)

  var symbols = List.filled(reach, space)
  piece.unpack(edit symbols)
  symbols.grow_by(block_size, space)
  proof padding_adds_no_word(piece.symbols(), symbols)
  var at: Size = 0
  loop {
    invariant @covers(seen + words_before(symbols, at + reach)) and @has_grown_from(old self)

    bar = Bar((@bar() / scale).clamp(0, max_bar))
    proof a_lower_bar_is_fair(self, bar)
    some((start, ends)) = next_window(@strokes, @places, symbols, at, bar) else {
      proof skip_words(self, seen, symbols, bar, at + reach, max(at + reach, symbols.size))
      return
    }

    proof skip_words(self, seen, symbols, bar, at + reach, start + reach)
    @add_window(seen, symbols, proof_only(bar), start, ends)
    at = start + stride
  }
}

fn Shortlist.add_window(
  edit self,
  seen: ProofOnly<List<Word>>,
  symbols: [Symbol],
  bar: ProofOnly<Bar>,
  start: Size,
  ends: u64,
) {
  proved require @covers(seen + words_before(symbols, start + reach)) and @is_fair(bar)
  proved require windows.marks_ends(@strokes, symbols, start, bar, ends)
  claim @covers(seen + words_before(symbols, start + reach + stride)) and @has_grown_from(old self)

  var left = ends
  spec var from = reach
  while left != 0 {
    invariant reach <= from <= reach + stride and @has_grown_from(old self)
    invariant every k in 0..block_size { has_bit(left, k) == (k >= from and has_bit(ends, k)) }
    invariant @covers(seen + words_before(symbols, start + from))

    end = start + masks.first_set_bit(left)
    proof {
      skip_words(self, seen, symbols, bar, start + from, end)
      one_more_end(symbols, end)
    }

    @add_last_word(proof_only(seen + words_before(symbols, end)), symbols[..end + 1])
    left = masks.clear_first_set_bit(left)
    spec from = end + 1 - start
  }

  proof skip_words(self, seen, symbols, bar, start + from, start + reach + stride)
}
