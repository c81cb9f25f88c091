// Why a word whose lane has a negative total is under the bar.
part of windows

spec data Weighing { strokes: Strokes, window: List<Symbol>, bar: Bar }

// Whether this lane is in the same run as the one before it.
spec fn Weighing.follows(self, k: Int) -> Bool {
  0 < k < @window.size and is_in_word(@window[k - 1]) and is_in_word(@window[k])
}

spec fn Weighing.is_joined(self, k: Int, distance: Int) -> Bool {
  claim if result and distance > 0 { k >= distance }

  distance <= 0 or (@follows(k) and @is_joined(k - 1, distance - 1))
}

spec fn Weighing.margin(self, k: Int) -> Int {
  claim -max_bar <= result <= comfort.max_penalty

  if not (0 <= k < @window.size) { return 0 }
  penalty = if @follows(k) { comfort.penalty_of(@strokes, @window[k - 1], @window[k]) } else { 0 }
  penalty - if alphabet.is_letter(@window[k]) { @bar } else { 0 }
}

// Totals up to `count` margins, going back from this lane within its run.
spec fn Weighing.total(self, k: Int, count: Int) -> Int {
  claim count < 0 or -max_bar * count <= result <= comfort.max_penalty * count

  if count <= 0 { return 0 }
  @margin(k) + if @follows(k) { @total(k - 1, count - 1) } else { 0 }
}

// A total of up to eight margins can only be one too high for its lane. Of more, the sign is kept.
spec fn stands_for(lane: i8, total: Int, count: Int) -> Bool {
  if count <= 8 { lane == min(total, 127) } else { lane >= 0 or total < 0 }
}

spec fn Weighing.has_totaled(self, margins: [i8; block_size], joined: u64, count: Int) -> Bool {
  every k in 0..block_size {
    stands_for(margins[k], @total(k, count), count) and has_bit(joined, k) == @is_joined(k, count)
  }
}

spec fn Weighing.run_margin(self, run: [Symbol]) -> Int {
  penalty_in(@strokes, run) - @bar * run.count(symbol => alphabet.is_letter(symbol))
}

// The run up to this lane is all in the window, and is under the bar.
spec fn Weighing.falls_short(self, k: Int) -> Bool {
  run = last_run(@window.first_items(max(k + 1, 0)))
  run.size <= k and @run_margin(run) < 0
}

spec fn Weighing.is_fair_mark(self, k: Int, is_marked: Bool) -> Bool {
  if reach <= k < reach + stride and is_end(@window, k) {
    is_marked or @falls_short(k)
  } else {
    not is_marked
  }
}

proof fn twice_as_far(weighing: Weighing, k: Int, near: Int, far: Int) {
  require near >= 0, far >= 0

  spec goes_on = weighing.is_joined(k, near)
  claim weighing.is_joined(k, near + far) == (goes_on and weighing.is_joined(k - near, far))
  claim weighing.total(k, near + far)
    == weighing.total(k, near) + if goes_on { weighing.total(k - near, far) } else { 0 }

  if near > 0 { twice_as_far(weighing, k - 1, near - 1, far) }
}

proof fn a_short_run_is_weighed_whole(weighing: Weighing, k: Int, count: Int) {
  require 0 <= k < weighing.window.size

  spec run = last_run(weighing.window[..k + 1])
  claim weighing.is_joined(k, count)
    or (run.size <= count and weighing.total(k, count) == weighing.run_margin(run))

  if count > 0 and weighing.follows(k) { a_short_run_is_weighed_whole(weighing, k - 1, count - 1) }
}

proof fn a_window_is_enough(strokes: Strokes, symbols: [Symbol], start: Int, bar: Bar, ends: u64) {
  require 0 <= start <= symbols.size - block_size

  spec weighing = Weighing { strokes, window: symbols[start..start + block_size], bar }

  require every k in 0..block_size { weighing.is_fair_mark(k, has_bit(ends, k)) }

  claim marks_ends(strokes, symbols, start, bar, ends)

  prove every at in start + reach..start + reach + stride {
    has_bit(ends, at - start) or not reaches(strokes, symbols, at, bar)
  } by {
    words.trimming_keeps_letters(strokes, last_run(symbols[..at + 1]))
  }
}
