// Draws a layout for the terminal.
import ./alphabet
import ./keyboard
import ./keyboard { Finger, Row, Stroke }
import ./layout { Layout }

const margin = 9

pub fn draw(layout: Layout) -> Text {
  headings = Finger.all.map(finger => finger.name.pad_end(8)).join("")
  var lines: List<Text> = [" ".repeat(margin + 2) + headings.trim_end(), border("┌", "┬", "┐")]
  for index, row in Row.all {
    if index > 0 { lines.push(border("├", "┼", "┤")) }
    keys = Finger.all.map(finger => {
      tapped = label(layout, keyboard.stroke_at(row, finger, :tap))
      held = label(layout, keyboard.stroke_at(row, finger, :hold))
      "  {tapped.upper_ascii()} {held}  "
    })

    lines.push("{row.name.pad_start(margin - 1)} │{keys.join("│")}│")
  }

  lines.push(border("└", "┴", "┘"))
  lines.push("Tap a key for its left character, and hold it for its right one. ␣ is the space.")
  lines.join("\n")
}

fn border(left: Str, joint: Str, right: Str) -> Text {
  "{" ".repeat(margin)}{left}{Finger.all.map(_ => "─".repeat(7)).join(joint)}{right}"
}

fn label(layout: Layout, stroke: Stroke) -> Text {
  symbol = layout.symbols[stroke]
  if symbol == alphabet.space { "␣" } else { alphabet.spell([symbol]) }
}

test "each character is drawn on its own key" {
  var layout = Layout.alphabetical()
  layout.exchange(keyboard.stroke_at(:top, :index, :hold), keyboard.stroke_at(:lower, :ring, :tap))
  expect draw(layout) == """
               index   middle  ring    little
             ┌───────┬───────┬───────┬───────┐
         top │  A u  │  C d  │  E f  │  G h  │
             ├───────┼───────┼───────┼───────┤
        home │  I j  │  K l  │  M n  │  O p  │
             ├───────┼───────┼───────┼───────┤
       lower │  Q r  │  S t  │  B v  │  W x  │
             ├───────┼───────┼───────┼───────┤
      bottom │  Y z  │  ␣ .  │  , '  │  ? -  │
             └───────┴───────┴───────┴───────┘
    Tap a key for its left character, and hold it for its right one. ␣ is the space.
    """
}
