// Counts the uses of the words that could be among the clumsiest. Vector instructions pass over the
// rest, which are nearly all of them.
import masks
import parallel
import ./alphabet
import ./alphabet { Symbol }
import ./digest { block_size }
import ./layout { Layout, Strokes }
import ./packed { Packed }
import ./score
import ./windows { Bar, max_bar, next_window, reach, stride }
import ./words { is_in_word }
import ./writing { Writing }

pub type WordUses = Map<List<Symbol>, Int>

// Returns every word that has a penalty and is at least as clumsy as the `count`th, with its uses.
// It may also return some milder ones, whose uses can be too low.
pub fn contenders(layout: Layout, writing: Writing, count: Size) -> WordUses {
  places = score.places_of(layout.strokes)
  strokes: ProofOnly<Strokes> = proof_only(layout.strokes)
  whole = parallel.fold(
    writing.pieces.size,
    4,
    Shortlist { count },
    (edit part, i) => part.add_piece(strokes, places, writing.pieces[i]),
    (edit so_far, take part) => {
      for word, uses in part.uses { so_far.uses.get_or_insert(word, 0) += uses }
    },
  )

  whole.uses
}

pub fn per_stroke(penalty: Int, strokes: Size) -> F64 { F64(penalty) / F64(strokes) }

type Shortlist {
  count: Size,
  uses: WordUses = Map(),
  highest: List<F64> = [],  // The highest `count` penalties per stroke so far, from the top down.
}

// A word with less penalty per stroke than this is already beaten by enough others.
fn Shortlist.bar(self) -> F64 {
  if @highest.size < @count { 0.0 } else { @highest.last() else F64.infinity() }
}

// Adds the word that ends these symbols.
fn Shortlist.add_last_word(edit self, places: score.Places, symbols: [Symbol]) {
  gap = symbols.find_last_where(symbol => not is_in_word(symbol)) else -1
  run = symbols[gap + 1..]
  first = run.find_where(alphabet.is_letter) else return
  last = run.find_last_where(alphabet.is_letter) else return
  word = run[first..last + 1]
  var penalty = 0
  for at in 1..word.size {
    penalty += score.penalty(places[word[at - 1]], places[word[at]])
  }

  clumsiness = per_stroke(penalty, word.size)
  if penalty == 0 or clumsiness < @bar() { return }
  edit uses = @uses.get_or_insert(word, 0)
  uses += 1
  if uses == 1 {
    @highest.insert(@highest.partition_point(other => other >= clumsiness), clumsiness)
    @highest.truncate(@count)
  }
}

fn Shortlist.add_piece(
  edit self,
  strokes: ProofOnly<Strokes>,
  places: score.Places,
  piece: Packed,
) {
  proved require score.are_places_of(places, strokes)

  var symbols = List.filled(reach, alphabet.space)
  piece.unpack(edit symbols)
  symbols.grow_by(block_size, alphabet.space)
  var at: Size = 0
  while next_window(strokes, places, symbols, at, Bar(@bar().to_int_clamped(0, max_bar)))
      is some((start, found)) {
    var ends = found
    while ends != 0 {
      @add_last_word(places, symbols[..start + masks.first_set_bit(ends) + 1])
      ends = masks.clear_first_set_bit(ends)
    }

    at = start + stride
  }
}
