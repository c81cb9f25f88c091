// Draws a layout for the terminal.
import ./alphabet
import ./alphabet { Symbol }
import ./keyboard
import ./keyboard { Finger, Row, Stroke, finger_of, press_of, row_of }
import ./layout { Layout }
import ./origin { Origin }

const margin = 9

pub fn draw(layout: Layout) -> Text {
  headings = Finger.all.map(finger => finger.name.pad_end(8)).join("")
  var lines: List<Text> = [" ".repeat(margin + 2) + headings.trim_end(), border("┌", "┬", "┐")]
  for index, row in Row.all {
    if index > 0 { lines.push(border("├", "┼", "┤")) }
    keys = Finger.all.map(finger => {
      tapped = label(layout.symbols[keyboard.stroke_at(row, finger, :tap)])
      held = label(layout.symbols[keyboard.stroke_at(row, finger, :hold)])
      "  {tapped.upper_ascii()} {held}  "
    })

    lines.push("{row.name.pad_start(margin - 1)} │{keys.join("│")}│")
  }

  lines.push(border("└", "┴", "┘"))
  lines.push("Tap a key for its left character, and hold it for its right one. ␣ is the space.")
  lines.join("\n")
}

fn border(left: Str, joint: Str, right: Str) -> Text {
  "{" ".repeat(margin)}{left}{Finger.all.map(_ => "─".repeat(7)).join(joint)}{right}"
}

pub fn list_moves(origin: Origin, layout: Layout) -> Text {
  moved = origin.moved(layout)
  var text = "Moved {moved.size} characters."  // One can't move alone.
  for symbol in moved {
    (from, to) = (origin.layout.strokes[symbol], layout.strokes[symbol])
    text.add("\n{label(symbol)} from {stroke_name(from)} to {stroke_name(to)}")
  }

  text
}

fn stroke_name(stroke: Stroke) -> Text {
  "{row_of(stroke).name} {finger_of(stroke).name} {press_of(stroke).name}"
}

fn label(symbol: Symbol) -> Text {
  if symbol == alphabet.space { "␣" } else { alphabet.spell([symbol]) }
}

test "each character is drawn on its own key" {
  var layout = Layout.alphabetical()
  layout.exchange(keyboard.stroke_at(:top, :index, :hold), keyboard.stroke_at(:lower, :ring, :tap))
  expect draw(layout) == """
               index   middle  ring    little
             ┌───────┬───────┬───────┬───────┐
         top │  A u  │  C d  │  E f  │  G h  │
             ├───────┼───────┼───────┼───────┤
        home │  I j  │  K l  │  M n  │  O p  │
             ├───────┼───────┼───────┼───────┤
       lower │  Q r  │  S t  │  B v  │  W x  │
             ├───────┼───────┼───────┼───────┤
      bottom │  Y z  │  ␣ .  │  , '  │  ? -  │
             └───────┴───────┴───────┴───────┘
    Tap a key for its left character, and hold it for its right one. ␣ is the space.
    """
}

test "moves are listed in the alphabet's order, even those on one key" {
  var layout = Layout.alphabetical()
  origin = Origin { layout, use_counts: [1; alphabet.size] }
  layout.exchange(26, 27)
  layout.exchange(31, 1)
  expect list_moves(origin, layout) == """
    Moved 4 characters.
    b from top index hold to bottom little hold
    ␣ from bottom middle tap to bottom middle hold
    . from bottom middle hold to bottom middle tap
    - from bottom little hold to top index hold
    """
}
