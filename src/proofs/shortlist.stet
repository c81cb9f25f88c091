// Why no clumsy word is dropped: a word is only passed over while it's mild, and it stays mild,
// since no word ever leaves the list.
part of shortlist

spec fn words_of(pieces: [Packed]) -> List<Word> {
  pieces.flat_map(piece => words_in(piece.symbols()))
}

// The word that ends these symbols, if there is one.
spec fn last_word(symbols: [Symbol]) -> List<Word> {
  word = trimmed(last_run(symbols))
  if word.size == 0 { [] } else { [word] }
}

// The words whose runs have their last symbol before this position.
spec fn words_before(symbols: [Symbol], at: Int) -> List<Word> {
  opaque
  finished_words(symbols.first_items(max(at + 1, 0)))
}

spec fn is_sum(whole: WordUses, left: WordUses, right: WordUses) -> Bool {
  every word: Word {
    whole.has(word) == (left.has(word) or right.has(word))
      and (whole.get(word) else 0) == (left.get(word) else 0) + (right.get(word) else 0)
  }
}

spec fn count_from(uses: WordUses, strokes: Strokes, clumsiness: Int) -> Int {
  uses.keys().count(word => clumsiness_of(strokes, word) >= clumsiness)
}

// They're in order, and at least as many words reach each as its place in that order.
spec fn are_highest(highest: [Int], uses: WordUses, strokes: Strokes) -> Bool {
  every rank in 0..highest.size {
    count_from(uses, strokes, highest[rank]) > rank
      and every above in 0..rank { highest[above] >= highest[rank] }
  }
}

spec fn Shortlist.has_grown_from(self, earlier: Shortlist) -> Bool {
  @strokes == earlier.strokes and @count == earlier.count and every word: Word {
    if is_mild(word, earlier.uses, @strokes, @count) { is_mild(word, @uses, @strokes, @count) }
  }
}

// Every word that's under this bar is mild.
spec fn Shortlist.is_fair(self, bar: Int) -> Bool {
  every word: Word {
    if penalty_in(@strokes, word) < bar * word.size { is_mild(word, @uses, @strokes, @count) }
  }
}

proof fn count_of_subset(few: [Word], many: [Word], counts: fn(Word) -> Bool) {
  require few.all_distinct(word => word), every word in few { many.has(word) }
  decreases few.size
  claim few.count(counts) <= many.count(counts)

  if few.last() is some(last) and many.find(last) is some(at) {
    count_of_subset(few[..few.size - 1], many.without(at), counts)
  }
}

proof fn mild_words_stay_mild(strokes: Strokes, count: Int, before: WordUses, after: WordUses) {
  require every word, _ in before { after.has(word) }
  claim every word: Word {
    if is_mild(word, before, strokes, count) { is_mild(word, after, strokes, count) }
  } by {
    count_of_subset(before.keys(), after.keys(), other => is_clumsier(strokes, other, word))
  }
}

proof fn shortlists_add_up(
  strokes: Strokes,
  count: Int,
  left: WordUses,
  left_words: [Word],
  right: WordUses,
  right_words: [Word],
  whole: WordUses,
) {
  require is_shortlist(left, strokes, count, left_words),
    is_shortlist(right, strokes, count, right_words)
  require is_sum(whole, left, right)
  claim is_shortlist(whole, strokes, count, left_words + right_words)

  mild_words_stay_mild(strokes, count, left, whole)
  mild_words_stay_mild(strokes, count, right, whole)
}

proof fn pieces_have_every_word(pieces: [Packed]) {
  require are_pieces(pieces)
  claim words_of(pieces) == finished_words(joined(pieces))
    and words_of(pieces) == words_in(joined(pieces))
  claim pieces.size == 0 or joined(pieces).last() == space

  if pieces.last() is some(last) {
    earlier = pieces[..pieces.size - 1]
    pieces_have_every_word(earlier)
    words.words_of_joined(joined(earlier), last.symbols())
  }
}

proof fn rounding_keeps_order(strokes: Strokes, word: [Symbol], other: [Symbol]) {
  require other.size > 0
  claim if clumsiness_of(strokes, word) > clumsiness_of(strokes, other) {
    is_clumsier(strokes, word, other)
  } by {
    between = clumsiness_of(strokes, word)
    prove word.size > 0 and penalty_in(strokes, word) * scale >= between * word.size
    prove penalty_in(strokes, other) * scale < between * other.size
  }
}

proof fn under_the_bar_is_mild(list: Shortlist, word: [Symbol]) {
  require penalty_in(list.strokes, word) == 0 or clumsiness_of(list.strokes, word) < list.bar()
  claim is_mild(word, list.uses, list.strokes, list.count)

  if penalty_in(list.strokes, word) > 0 and list.count > 0 {
    prove every other in list.uses.keys() {
      if clumsiness_of(list.strokes, other) >= list.bar() { is_clumsier(list.strokes, other, word) }
    } by {
      rounding_keeps_order(list.strokes, other, word)
    }
  }
}

proof fn a_lower_bar_is_fair(list: Shortlist, bar: Bar) {
  require bar == 0 or bar * scale <= list.bar()
  claim list.is_fair(bar)

  prove every word: Word {
    if penalty_in(list.strokes, word) < bar * word.size {
      is_mild(word, list.uses, list.strokes, list.count)
    }
  } by {
    under_the_bar_is_mild(list, word)
  }
}

proof fn a_new_word_takes_its_rank(
  list: Shortlist,
  word: [Symbol],
  rank: Int,
  highest: [Int],
  uses: WordUses,
) {
  spec clumsiness = clumsiness_of(list.strokes, word)

  require 0 <= rank <= list.highest.size, uses.keys() == list.uses.keys() + [word]
  require every at, other in list.highest { (other >= clumsiness) == (at < rank) }
  require highest == list.highest[..rank] + [clumsiness] + list.highest[rank..]

  claim are_highest(highest, uses, list.strokes)

  if rank > 0 {
    prove count_from(list.uses, list.strokes, clumsiness)
      >= count_from(list.uses, list.strokes, list.highest[rank - 1])
  }
}

proof fn one_more_end(symbols: [Symbol], at: Int) {
  require at >= 0
  claim words_before(symbols, at + 1)
    == words_before(symbols, at)
      + if windows.is_end(symbols, at) { last_word(symbols[..at + 1]) } else { [] }
}

proof fn skip_words(
  list: Shortlist,
  seen: [Word],
  symbols: [Symbol],
  bar: Int,
  from: Int,
  to: Int,
) {
  require 0 <= from <= to, symbols.size <= Size.max_items()
  require list.is_fair(bar), list.covers(seen + words_before(symbols, from))
  require every at in from..to { not windows.reaches(list.strokes, symbols, at, bar) }
  decreases to - from
  claim list.covers(seen + words_before(symbols, to))

  if from < to {
    skip_words(list, seen, symbols, bar, from, to - 1)
    if windows.is_end(symbols, to - 1) and last_word(symbols[..to]) is [word] {
      unfold windows.reaches(list.strokes, symbols, to - 1, bar)
    }
  }
}

proof fn padding_adds_no_word(piece: [Symbol], padded: [Symbol]) {
  spec end = reach + piece.size

  require padded.size == end + block_size, padded[reach..end] == piece
  require every at, symbol in padded { reach <= at < end or symbol == space }

  claim words_before(padded, reach).size == 0
  claim finished_words(padded) == words_in(piece)

  prove padded == padded[..reach] + (piece + [space]) + padded[end + 1..]
  words.spaces_have_no_words(padded[..reach])
  words.spaces_have_no_words(padded[end + 1..])
  words.words_of_joined(padded[..reach], piece + [space])
  words.words_of_joined(padded[..reach] + (piece + [space]), padded[end + 1..])
}
