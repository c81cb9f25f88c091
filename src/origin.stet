// The user's own layout, and the limits on how a layout that's bred from it may differ.
import random { Rng }
import ./alphabet
import ./alphabet { Symbol }
import ./layout { Layout }

// Whether each symbol has to stay on its stroke.
pub type Pins = [Bool; alphabet.size]

pub type MoveCount = Int where it >= 0

pub data Origin {
  layout: Layout,
  use_counts: [Size; alphabet.size],  // How often the writing has each symbol.
  pins: Pins = [false; alphabet.size],
  max_moves: MoveCount = alphabet.size,
}

fn Origin.has_moved(self, symbol: Symbol, layout: Layout) -> Bool {
  layout.strokes[symbol] != @layout.strokes[symbol]
}

pub spec fn Origin.moved_count(self, layout: Layout) -> Int {
  range_list(0, alphabet.size).count(symbol => layout.strokes[symbol] != @layout.strokes[symbol])
}

pub spec fn Origin.keeps_pins(self, layout: Layout) -> Bool {
  every symbol in 0..alphabet.size {
    if @pins[symbol] { layout.strokes[symbol] == @layout.strokes[symbol] }
  }
}

// An unused character is on its own stroke, unless one that's used has taken it.
pub spec fn Origin.spares(self, symbol: Symbol, layout: Layout) -> Bool {
  taker = layout.symbols[@layout.strokes[symbol]]
  @use_counts[symbol] > 0 or taker == symbol or @use_counts[taker] > 0
}

pub spec fn Origin.allows(self, layout: Layout) -> Bool {
  opaque

  @keeps_pins(layout)
    and @moved_count(layout) <= @max_moves
    and every symbol: Symbol { @spares(symbol, layout) }
}

// They're in the alphabet's order.
pub fn Origin.moved(self, layout: Layout) -> List<Symbol> {
  claim result.size == @moved_count(layout)

  var moved = List<Symbol>()
  moved.reserve(alphabet.size)
  for symbol in 0..alphabet.size {
    if @has_moved(Symbol(symbol), layout) { moved.push(Symbol(symbol)) }
  }

  moved
}

// Sends characters back to their own strokes until the layout obeys the limits.
pub fn Origin.restrain(self, edit layout: Layout, edit rng: Rng) {
  claim @allows(layout)

  for symbol, is_pinned in @pins {
    invariant every done in 0..symbol {
      if @pins[done] { layout.strokes[done] == @layout.strokes[done] }
    }

    if is_pinned { @send_back(Symbol(symbol), edit layout) }
  }

  // This ends, since sending a character back never displaces one that's on its own stroke.
  loop {
    invariant @keeps_pins(layout)

    @return_unused(edit layout)
    moved = @moved(layout)
    if moved.size <= @max_moves { return }
    @send_back(moved[rng.below(moved.size)], edit layout)
  }
}

// An unused character only has to make way for one that's used.
fn Origin.return_unused(self, edit layout: Layout) {
  claim every symbol: Symbol { @spares(symbol, layout) }
  claim if @keeps_pins(old layout) { @keeps_pins(layout) }

  for symbol, count in @use_counts {
    invariant every done: Symbol { done >= symbol or @spares(done, layout) }

    if count == 0 and @use_counts[layout.symbols[@layout.strokes[symbol]]] == 0 {
      @send_back(Symbol(symbol), edit layout)
    }
  }
}

fn Origin.send_back(self, symbol: Symbol, edit layout: Layout) {
  layout.exchange(layout.strokes[symbol], @layout.strokes[symbol])
}
