// Counts the uses of the words that could be among the clumsiest. Vector instructions pass over the
// rest, which are nearly all of them.
import masks
import parallel
import cpu/simd512
import ./alphabet
import ./alphabet { Symbol }
import ./digest { block_size }
import ./layout { Layout }
import ./packed { Packed }
import ./score
import ./words { is_in_word }
import ./writing { Writing }

pub type WordUses = Map<List<Symbol>, Int>

// Returns every word that has a penalty and is at least as clumsy as the `count`th, with its uses.
// It may also return some milder ones, whose uses can be too low.
pub fn contenders(layout: Layout, writing: Writing, count: Size) -> WordUses {
  places = score.places_of(layout.strokes)
  whole = parallel.fold(
    writing.pieces.size,
    4,
    Shortlist { count },
    (edit part, i) => part.add_piece(places, writing.pieces[i]),
    (edit so_far, take part) => {
      for word, uses in part.uses { so_far.uses.get_or_insert(word, 0) += uses }
    },
  )

  whole.uses
}

pub fn per_stroke(penalty: Int, strokes: Size) -> F64 { F64(penalty) / F64(strokes) }

type Shortlist {
  count: Size,
  uses: WordUses = Map(),
  highest: List<F64> = [],  // The highest `count` penalties per stroke so far, from the top down.
}

// A word with less penalty per stroke than this is already beaten by enough others.
fn Shortlist.bar(self) -> F64 {
  if @highest.size < @count { 0.0 } else { @highest.last() else F64.infinity() }
}

// Adds the word that ends these symbols.
fn Shortlist.add_last_word(edit self, places: score.Places, symbols: [Symbol]) {
  gap = symbols.find_last_where(symbol => not is_in_word(symbol)) else -1
  run = symbols[gap + 1..]
  first = run.find_where(alphabet.is_letter) else return
  last = run.find_last_where(alphabet.is_letter) else return
  word = run[first..last + 1]
  var penalty = 0
  for at in 1..word.size {
    penalty += score.penalty(places[word[at - 1]], places[word[at]])
  }

  clumsiness = per_stroke(penalty, word.size)
  if penalty == 0 or clumsiness < @bar() { return }
  edit uses = @uses.get_or_insert(word, 0)
  uses += 1
  if uses == 1 {
    @highest.insert(@highest.partition_point(other => other >= clumsiness), clumsiness)
    @highest.truncate(@count)
  }
}

// Words are weighed in windows of one block. These overlap, so that a window has this many symbols
// before any word's end that it answers for, and one after.
const reach = 16
const stride = block_size - reach - 1

fn Shortlist.add_piece(edit self, places: score.Places, piece: Packed) {
  var symbols = List.filled(reach, alphabet.space)
  piece.unpack(edit symbols)
  symbols.grow_by(block_size, alphabet.space)
  var at: Size = 0
  while next_window(places, symbols, at, Bar(@bar().to_int_clamped(0, max_bar)))
      is some((start, found)) {
    var ends = found
    while ends != 0 {
      @add_last_word(places, symbols[..start + masks.first_set_bit(ends) + 1])
      ends = masks.clear_first_set_bit(ends)
    }

    at = start + stride
  }
}

// A bar is rounded down to one of these, which lets a few more words through.
const max_bar = 15
type Bar = i8 where 0 <= it <= max_bar

// Returns the first window from `from` on in which a word may reach the bar, with a bit for the
// last symbol of each such word.
simd fn next_window(places: score.Places, symbols: [Symbol], from: Size, bar: Bar) -> (Size, u64)? {
  simd512.enable()
  var at = from
  while at + block_size <= symbols.size {
    ends = promising_ends(places, symbols[at..at + block_size], bar)
    if ends != 0 { return (at, ends) }
    at += stride
  }

  none
}

// A letter's margin is its penalty less the bar, so a word reaches the bar if its margins don't add
// up to less than 0. Apostrophes only add to that, in case they're not inside the word.
inline fn promising_ends(places: score.Places, window: [Symbol], bar: Bar) -> u64 {
  require window.size == block_size

  in_word = masks.bitmask_x64(k => is_in_word(window[k]))
  var joined = in_word & (in_word <<% 1)
  var here = [u8(0); block_size], margins = [i8(0); block_size]
  for k in 0..block_size { here[k] = places[window[k] % block_size] }
  for k in 0..block_size {
    penalty = score.penalty(here[(k + block_size - 1) % block_size], here[k])
    margins[k] = (if has(joined, k) { penalty } else { 0 })
      - if alphabet.is_letter(window[k]) { bar } else { 0 }
  }

  // Each step doubles how far back in its word a lane has totaled. A total that's too low or too
  // high to fit still has the right sign.
  add_earlier(edit margins, edit joined, 1)
  add_earlier(edit margins, edit joined, 2)
  add_earlier(edit margins, edit joined, 4)
  add_earlier(edit margins, edit joined, 8)

  // A lane that's still joined is in a word that's too long to weigh here.
  promising = masks.bitmask_x64(k => margins[k] >= 0) | joined
  promising & in_word & ~(in_word >> 1) & (((u64(1) << stride) - 1) << reach)
}

// `joined` has a bit for each lane that's in the same word as the one `distance` before it. On
// return it's for twice that distance.
inline fn add_earlier(edit margins: [i8; block_size], edit joined: u64, distance: masks.Lane64) {
  before = margins
  for k in 0..block_size {
    earlier = before[(k + block_size - distance) % block_size]
    margins[k] = if has(joined, k) { before[k].saturating_add(earlier) } else { before[k] }
  }

  joined &= joined <<% distance
}

inline fn has(mask: u64, lane: masks.Lane64) -> Bool { (mask >> lane) & 1 != 0 }
