// Which stroke types which character.
import ./alphabet
import ./alphabet { Symbol }
import ./keyboard
import ./keyboard { Stroke }

// The stroke that types each symbol.
pub type Strokes = [Stroke; alphabet.size]

pub type Layout {
  pub readonly strokes: Strokes,
  pub readonly symbols: [Symbol; keyboard.stroke_count],  // Indexed by stroke.
}
  // Every character is typed by its own stroke, and by no other.
  claim every symbol in 0..alphabet.size { @symbols[@strokes[symbol]] == symbol }
  claim every stroke in 0..keyboard.stroke_count { @strokes[@symbols[stroke]] == stroke }

// Has a and b on the first key, c and d on the second, and so on.
pub fn Layout.alphabetical() -> Layout {
  var strokes = [Stroke(0); alphabet.size], symbols = [Symbol(0); keyboard.stroke_count]
  for i in 0..alphabet.size {
    strokes[i] = Stroke(i)
    symbols[i] = Symbol(i)
  }

  Layout { strokes, symbols }
}

// Exchanges what two strokes type. This is the only way to change a layout.
pub fn Layout.exchange(edit self, a: Stroke, b: Stroke) {
  claim @symbols[a] == (old @symbols)[b] and @symbols[b] == (old @symbols)[a]

  (on_a, on_b) = (@symbols[a], @symbols[b])
  @symbols[a] = on_b
  @symbols[b] = on_a
  @strokes[on_a] = b
  @strokes[on_b] = a
}

pub proof fn has_one_way_to_type(layout: Layout, symbol: Symbol, stroke: Stroke) {
  claim (layout.symbols[stroke] == symbol) == (stroke == layout.strokes[symbol])
}

test "exchanges lose no character and repeat none" (exchanges: List<(Stroke, Stroke)>) {
  var layout = Layout.alphabetical()
  for (a, b) in exchanges { layout.exchange(a, b) }
  expect alphabet.spell(layout.symbols.sorted()) == "abcdefghijklmnopqrstuvwxyz .,'?-"
}
