// The table of each generation's best score, which is printed a row at a time.

pub fn heading() -> Text { line("generation", "best score") }

pub fn row(generation: Size, best: Int) -> Text {
  line(generation.with_commas(), best.with_commas())
}

fn line(left: Str, right: Str) -> Text { "{left.pad_start(10)}{right.pad_start(12)}" }

test "numbers of any length stay apart, and end under their headings" {
  (generation, best) = (10.pow(each(0..=16)), 10.pow(each(0..=18)))
  shown = row(generation, best)
  expect shown.words().list() == [generation.with_commas(), best.with_commas()]
  expect shown.size == heading().size
}
