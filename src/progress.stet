// The table of each generation's best score, which is printed a row at a time.

pub type Columns { generation_width: Size, score_width: Size }

// No later score is longer than the first, since the best never gets worse.
pub fn Columns.new(last_generation: Size, first_score: Int) -> Columns {
  Columns {
    generation_width: max(last_generation.with_commas().size, 10),
    score_width: max(first_score.with_commas().size, 11),
  }
}

pub fn Columns.heading(self) -> Text { @line("generation", "best score") }

pub fn Columns.row(self, generation: Size, best: Int) -> Text {
  @line(generation.with_commas(), best.with_commas())
}

fn Columns.line(self, left: Str, right: Str) -> Text {
  "{left.pad_start(@generation_width)} {right.pad_start(@score_width)}"
}

test "numbers of any length stay apart, and end under their headings" {
  (last, first_score) = (10.pow(each(0..=16)), 10.pow(each(0..=18)))
  columns = Columns(last, first_score)
  for (generation, best) in [(0, first_score), (last, first_score), (last, 0)] {
    shown = columns.row(generation, best)
    expect shown.words().list() == [generation.with_commas(), best.with_commas()]
    expect shown.size == columns.heading().size
  }
}
