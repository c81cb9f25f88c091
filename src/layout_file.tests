import random
import ./variation

const mine = "uq lp dj .'\nas _n tw om\nef hc ry i,\ng? v- kz bx\n"

expect alphabet.spell(parse(mine).symbols) == "uqlpdj.'as ntwomefhcryi,g?v-kzbx"
expect format(parse(mine)) == mine
expect parse("\r\n  Uq\tLp  Dj .'\r\nAs ␣n Tw Om \r\n\r\nEf Hc Ry I,\r\nG? V- Kz Bx") == parse(mine)
expect parse("{mine} \t\n\n ") == parse(mine)

test "any layout reads back" (seed: u32) {
  var rng = random.new(seed)
  layout = variation.shuffled(edit rng)
  expect parse(format(layout)) == layout
}

fn complaint(bytes: [u8]) -> Text {
  _ = parse(bytes) catch e { return e.message() }
  "accepted"
}

test "each mistake is given with its line" {
  (right, wrong, message) = each(
    ("kz", "kE", `line 4: "E" appears twice`),
    ("bx", "b␣", `line 4: "␣" (U+2423) appears twice`),
    ("as", "a7", `line 2: "7" has no key`),
    ("ef", "\n \r\néf", `line 5: "é" (U+00E9) has no key`),
    ("\n", "\r", "line 1: U+000D has no key"),
    ("_n", " n", "line 2: a key must have two characters"),
    ("uq lp", "uqlp", "line 1: a key must have two characters"),
    ("bx\n", "b", "line 4: a key must have two characters"),
    (" om", "\nom", "line 2: a row must have four keys"),
    ("om\n", "om ", "line 2: a row must have four keys"),
    ("bx\n", "bx\n\nuq", "line 6: there are more than four rows"),
  )

  expect complaint(mine.replace(right, wrong)) == message
}

expect complaint(each("", "\n", mine[..36])) == "there are fewer than four rows"
expect complaint(concat([mine[..12], [u8(0xe9)]])) == "line 2: it isn't UTF-8 text"
expect complaint(concat(["uu 7\n", [u8(0xe9)]])) == `line 1: "u" appears twice`

test "a file with one byte changed is refused, or is the same layout" (at: u8, byte: u8) {
  var bytes = copy mine.bytes
  bytes[at % mine.size] = byte
  layout = parse(bytes) catch _ { return }
  expect layout == parse(mine)
}
