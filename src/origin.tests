import random
import ./variation

test "an unused character only makes way for one that's used" (seed: u32) {
  var rng = random.new(seed)
  var origin = Origin { layout: variation.shuffled(edit rng), use_counts: [0; alphabet.size] }
  for edit count in origin.use_counts { count = rng.below(2) }
  wild = variation.shuffled(edit rng)
  var layout = copy wild
  origin.restrain(edit layout, edit rng)
  for symbol, count in origin.use_counts {
    taker = layout.symbols[origin.layout.strokes[symbol]]
    if count > 0 {
      expect layout.strokes[symbol] == wild.strokes[symbol]
    } else {
      expect taker == symbol or origin.use_counts[taker] > 0
    }
  }
}
