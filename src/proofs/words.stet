// Why words can be found a piece at a time, and without squeezing out the spare spaces.
part of words

pub proof fn last_run_of_joined(left: [Symbol], right: [Symbol]) {
  require last_run(left).size == 0 or last_run(right).size < right.size
  claim last_run(left + right) == last_run(right)

  if right.last() is some(last) and is_in_word(last) {
    last_run_of_joined(left, right[..right.size - 1])
  }
}

pub proof fn words_of_joined(left: [Symbol], right: [Symbol]) {
  require left.size == 0 or left.last() == space
  claim finished_words(left + right) == finished_words(left) + finished_words(right)

  if right.size > 0 {
    earlier = right[..right.size - 1]
    words_of_joined(left, earlier)
  }
}

pub proof fn spaces_have_no_words(symbols: [Symbol]) {
  require every symbol in symbols { symbol == space }
  claim finished_words(symbols).size == 0

  if symbols.size > 0 { spaces_have_no_words(symbols[..symbols.size - 1]) }
}

proof fn one_more_symbol(symbols: [Symbol], next: Symbol) {
  claim last_run(symbols + [next]) == if is_in_word(next) { last_run(symbols) + [next] } else { [] }
  claim finished_words(symbols + [next])
    == if is_in_word(next) { finished_words(symbols) } else { words_in(symbols) }
  claim if last_run(symbols).size == 0 { words_in(symbols) == finished_words(symbols) }
}

pub proof fn squeezing_keeps_words(symbols: [Symbol]) {
  spec typed = typing.squeezed(symbols)
  claim words_in(typed) == words_in(symbols)
  claim if symbols.last() != space {
    finished_words(typed) == finished_words(symbols) and last_run(typed) == last_run(symbols)
  }

  if symbols.last() is some(last) {
    earlier = symbols[..symbols.size - 1]
    so_far = typing.squeezed(earlier)
    squeezing_keeps_words(earlier)
    one_more_symbol(earlier, last)
    one_more_symbol(symbols, space)
    one_more_symbol(so_far, last)
    one_more_symbol(so_far, space)
    one_more_symbol(so_far + [space], last)
  }
}

// So a run that's weighed with its outer apostrophes can only seem clumsier than its word.
pub proof fn trimming_keeps_letters(strokes: Strokes, run: [Symbol]) {
  claim penalty_in(strokes, trimmed(run)) <= penalty_in(strokes, run)
  claim run.count(symbol => is_letter(symbol)) <= trimmed(run).size
}
