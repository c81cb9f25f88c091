// Whole runs of the real main, on the simulated machine that src/machine.tests sets up. The tests
// of the options, of reading and of saving are beside those modules.
import server/scenarios { CommandResult, read_file, run_command, write_file }
import ./drawing
import ./machine { mine, pangram, with_tool }

// A progress table whose score never changes.
fn level_table(generations: Size, step: Size, best: Int) -> Text {
  var lines = "generation  best score\n"
  for generation in 0..=generations by step {
    lines.add("{generation.with_commas().pad_start(10)}{best.with_commas().pad_start(12)}\n")
  }

  lines
}

// Plain runs.

test "a seed repeats a run, from a file or standard input" with scenarios {
  with_tool(() => {
    first = run_command("pangram.txt -g 5")
    expect first.stdout.starts_with("Read 35 letters. The seed is ")
    seed = (first.stdout.lines()[0].words().last() else panic("no seed")).trim_suffix(".")
    expect run_command("- -g 5 --seed {seed}", input: pangram) == first
    expect run_command("pangram.txt -g 5 -s 1").stdout.lines()[1..]
      != run_command("pangram.txt -g 5 -s 2").stdout.lines()[1..]
  })
}

test "the first and last generations are shown, and some between" with scenarios {
  with_tool(() => {
    (generations, shown) = each((0, "0"), (2, "0 1 2"), (23, "0 3 6 9 12 15 18 21 23"))
    lines = run_command("pangram.txt -p 2 -g {generations}").stdout.lines()
    progress = lines
      .map(line => line.words().list())
      .filter(words => words.size == 2 and words[0].to_int() is not none)
    expect progress.map(words => words[0]).join(" ") == shown
    expect lines.any(line => line.starts_with("The best of {2 + 2 * generations} layouts"))
  })
}

test "characters with no key are reported" with scenarios {
  with_tool(() => {
    expect run_command("- -g 0 -s 7", input: "A 42!").stdout
      .starts_with("Read 1 letter. The seed is 7.\nTook 3 characters with no key for spaces.\n")
  })
}

test "with no file, a sample is made up" with scenarios {
  with_tool(() => {
    expect run_command("-g 0 -p 2").stdout.starts_with("Made up 100,")
  })
}

// A run from my layout.

test "with no generations, my layout is just scored" with scenarios {
  with_tool(() => {
    write_file("loose", "\r\n  Uq\tLp  Dj .'\r\nAs ␣n Tw Om \r\n\r\nEf Hc Ry I,\r\nG? V- Kz Bx")
    (name, seed) = each(("loose", 1), ("mine.keys", 2))
    stdout = """
      Read 73 letters. The seed is {seed}.
      Took 2 characters with no key for spaces.

      generation  best score
               0         590

      The best of 1 layout scores 590, against 590 for your layout.

                 index   middle  ring    little
               ┌───────┬───────┬───────┬───────┐
           top │  U q  │  L p  │  D j  │  . '  │
               ├───────┼───────┼───────┼───────┤
          home │  A s  │  ␣ n  │  T w  │  O m  │
               ├───────┼───────┼───────┼───────┤
         lower │  E f  │  H c  │  R y  │  I ,  │
               ├───────┼───────┼───────┼───────┤
        bottom │  G ?  │  V -  │  K z  │  B x  │
               └───────┴───────┴───────┴───────┘
      Tap a key for its left character, and hold it for its right one. ␣ is the space.

      Moved 0 characters.

      clumsiest words  uses  penalty  per stroke  worst pair
      bob                 1       24         8.0  bo: the little finger moves 2 rows
      box                 1       24         8.0  bo: the little finger moves 2 rows
      i'm                 1       21         7.0  i': the little finger moves 2 rows
      bus                 1       17         5.7  us: the index finger moves 1 row
      books               1       22         4.4  bo: the little finger moves 2 rows
      six                 1       11         3.7  ix: the little finger moves 1 row
      minutes             1       23         3.3  mi: the little finger moves 1 row
      back                1        8         2.0  ba: a jump of 2 rows
      room                1        6         1.5  ro: a jump of 1 row
      bring               1        7         1.4  ng: a jump of 2 rows

      """
    expect run_command("chat.txt --from {name} -g 0 -s {seed}")
      == CommandResult { exit_code: 0, stdout }
  })
}

test "my layout wins unless another scores strictly lower" with scenarios {
  with_tool(() => {
    stdout = run_command("- --from mine.keys -s 4", input: "a a\n").stdout
    expect stdout.ends_with("""
      The best of 8,001 layouts scores 1, against 1 for your layout.

      {drawing.draw(layout_file.parse(mine))}

      Moved 0 characters.

      No word is clumsy on it.

      """)
  })
}

test "a run with no layout to start from prints and writes nothing" with scenarios {
  with_tool(() => {
    write_file("twice", "\n{mine.replace("kz", "kE")}")
    (name, exit_code, message) = each(
      ("twice", 1, `the --from file isn't a layout: line 5: "E" appears twice`),
      ("x", 2, `"x": no such file or folder`),
    )

    // A fault in the --save file comes second.
    expect run_command("pangram.txt --from {name} --save {each("new", "twice")}")
      == CommandResult { exit_code, stderr: "keybreed: {message}\n" }
    expect read_file("new") is none
  })
}

test "two moves improve my layout in its own file" with scenarios {
  with_tool(() => {
    stdout = run_command("chat.txt --from mine.keys --moves 2 --save mine.keys -g 60 -s 1").stdout
    expect stdout.contains("The best of 1,921 layouts scores 505, against 590 for your layout.")
    expect stdout.contains("""
      ␣ is the space.

      Moved 2 characters.
      b from bottom little tap to top ring tap
      d from top ring tap to bottom little tap

      clumsiest words
      """)
    expect read_file("mine.keys") == "uq lp bj .'\nas _n tw om\nef hc ry i,\ng? v- kz dx\n"
  })
}

test "limits that allow no exchange leave my layout as it is" with scenarios {
  with_tool(() => {
    all_but_b = `--pin "-?',.␣" --pin ACDEFGHIJKLMNOPQRSTUVWXYZz`
    limits: Text = each("--moves 0", "--moves 1 --pin ''", all_but_b, "{all_but_b}b")
    stdout = run_command("chat.txt --from mine.keys {limits} -g 3").stdout
    expect stdout.contains("The best of 97 layouts scores 590, against 590 for your layout.")
    expect stdout.contains("\n\nMoved 0 characters.\n\n")
  })
}

// Fresh starts.

test "fresh starts are counted with their layouts, and the first best wins a tie" with scenarios {
  with_tool(() => {
    stdout = """
      Read 1 letter. The seed is 1.

      {level_table(10, 1, 0)}
      Started afresh 3 times.
      The best of 448 layouts scores 0, against 0 in alphabetical order.

      {drawing.draw(Layout.alphabetical())}

      No word is clumsy on it.

      """
    expect run_command("- -g 10 -p 32 -s 1 --restart 3", input: "I\n")
      == CommandResult { exit_code: 0, stdout }
  })
}

test "with my layout, a fresh start tries one, and none follows the last generation"
    with scenarios {
  with_tool(() => {
    (options, generations, seed, times, tried) = each(
      ("--moves 0 -p 32 --restart 3", 10, 2, "3 times", "324 layouts"),
      ("--moves 1 -p 2 --restart 3", 6, 3, "1 time", "14 layouts"),
      ("--restart 1", 0, 6, "0 times", "1 layout"),
    )

    just_scored = run_command("chat.txt --from mine.keys -g 0").stdout
    stdout = """
      Read 73 letters. The seed is {seed}.
      Took 2 characters with no key for spaces.

      {level_table(generations, 1, 590)}
      Started afresh {times}.
      The best of {tried} scores{just_scored.cut_text(" scores").1 else panic("no winner")}
      """
    expect run_command("chat.txt --from mine.keys -g {generations} -s {seed} {options}")
      == CommandResult { exit_code: 0, stdout }
  })
}

test "my layout wins its ties through many fresh starts" with scenarios {
  with_tool(() => {
    stdout = """
      Read 2 letters. The seed is 4.

      {level_table(1500, 150, 1)}
      Started afresh 1,499 times.
      The best of 4,500 layouts scores 1, against 1 for your layout.

      {drawing.draw(layout_file.parse(mine))}

      Moved 0 characters.

      No word is clumsy on it.

      """
    expect run_command("- --from mine.keys --pin a -g 1500 -p 2 -s 4 --restart 1", input: "a a\n")
      == CommandResult { exit_code: 0, stdout }
  })
}

test "until its first fresh start, a run is the same as without --restart" with scenarios {
  with_tool(() => {
    command = "chat.txt -p 4 -s 5 {each("", "--from mine.keys")}"
    plain = run_command("{command} -g 5").stdout
    expect run_command("{command} -g 5 --restart {each(5, 6, Int.max_value())}").stdout
      == plain.replace("The best of", "Started afresh 0 times.\nThe best of")
    expect run_command("{command} -g 10 --restart 5").stdout
      .starts_with(plain.cut_text("\nThe best of").0)
  })
}

test "a winner from before the last fresh start is still drawn and saved" with scenarios {
  with_tool(() => {
    command = "chat.txt -p 8 -s 1 {each("", "--from mine.keys")}"
    before = run_command("{command} -g 30 --save before").stdout
    after = run_command("{command} -g 31 --restart 30 --save after").stdout
    expect after.contains("\n\nStarted afresh 1 time.\nThe best of ")
    expect after.cut_text(" scores").1 == before.cut_text(" scores").1
    expect read_file("after") == read_file("before")
  })
}

// A run with several faults.

test "the options are blamed first, then --from, then --save, and then the writing" with scenarios {
  with_tool(() => {
    write_file("short.keys", mine[..36])
    (command, exit_code, message) = each(
      ("chat.txt --from short.keys --pin 'e t'", 2, "--pin: the space is spelled _"),
      ("chat.txt --from short.keys --save nope/best.keys", 1, "fewer than four rows"),
      ("- --save chat.txt", 2, "chat.txt isn't a layout"),
      ("- -s 1", 1, "the writing has no letters"),
    )

    files = scenarios.main_host().edit_disk(disk => (disk.files, disk.folders))
    result = run_command(command, input: "1, 2, 3?\n")
    expect result.exit_code == exit_code and result.stdout == "" and result.stderr.contains(message)
    expect scenarios.main_host().edit_disk(disk => (disk.files, disk.folders)) == files
  })
}
