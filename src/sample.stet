// Makes up writing for someone who brought none. It's nonsense, with English letter patterns.
import random { Rng }

const min_letters = 100_000

// The commonest words come first.
const word_list: [u8] = embed "words.txt"
const vocabulary: List<Text> = word_list.words().map(word => word.utf8_lossy())

// Returns whole sentences, and stops at the one that reaches `min_letters`.
pub fn make_up(edit rng: Rng) -> Text {
  // As in real writing, a word's share falls off with its rank.
  weights = List.filled_by(vocabulary.size, rank => 1.0 / F64(rank + 4))
  var text = "", letter_count = 0
  while letter_count < min_letters {
    for words_left in reverse 0..rng.between(4, 18) {
      word = vocabulary[rng.weighted(weights) else panic("the weights are positive")]
      letter_count += word.bytes.count(byte => byte.is_letter())
      text.add(word)
      text.add(if words_left > 0 { word_gap(edit rng) } else { sentence_end(edit rng) })
    }
  }

  text
}

fn word_gap(edit rng: Rng) -> Str {
  if rng.below(14) == 0 { ", " } else { " " }
}

fn sentence_end(edit rng: Rng) -> Str {
  if rng.below(8) == 0 { "?\n" } else { ".\n" }
}
