import random
import ./variation { Mutation, shuffled }

fn expect_plain(left: Twin, right: Twin) {
  expect strokes_of(left, right)
    == (
      left.change.child(left.mother, left.father).strokes,
      right.change.child(right.mother, right.father).strokes,
    )
}

test "twins have the strokes that exchanges give" (seed: u32, one: Variation, other: Variation) {
  var rng = random.new(seed)
  parents = List.filled_by(4, _ => shuffled(edit rng))
  expect_plain(
    Twin { mother: parents[0], father: parents[1], change: one },
    Twin { mother: parents[2], father: parents[3], change: other },
  )
}

test "a character is displaced from all 16 of the father's strokes in turn" {
  // Of the strokes that the child inherits, each has the character that its mother has on the next.
  chain = List.filled_by(16, i => Stroke(i / 4 * 8 + i % 4)) + [Stroke(31)]
  mother = Layout.alphabetical()
  var father = copy mother
  for i in 1..chain.size { father.exchange(chain[i - 1], chain[i]) }
  change = Variation { fingers: [:index, :middle], mutation: Mutation { part: :key, a: 4, b: 5 } }
  expect change.child(mother, father).strokes[0] == 31
  expect_plain(Twin { mother, father, change }, Twin { mother: father, father: mother, change })
}
