// The 32 characters that the keyboard can type.

pub const characters = "abcdefghijklmnopqrstuvwxyz .,'?-"
pub const size = 32

// A character's position in `characters`. It's one byte, so that a vector holds many.
pub type Symbol = u8 where it < size

pub const space: Symbol = 26
pub const apostrophe: Symbol = 29

pub fn is_letter(symbol: Symbol) -> Bool { symbol < space }

// Returns none for a character that has no key, which includes the capitals.
pub fn symbol_of(character: Char) -> Symbol? {
  claim every symbol: Symbol { (result == symbol) == (Int(character) == characters[symbol]) }

  match character {
    'a'..='z' => Symbol(Int(character) - Int('a'))
    else => Symbol(try characters.bytes.find(try u8.of(Int(character))))
  }
}

pub fn spell(symbols: [Symbol]) -> Text {
  var text = ""
  for symbol in symbols { text.push_char(Char(characters[symbol])) }
  text
}

test "each symbol has a character of its own" {
  symbol = Symbol(each(0..size))
  character = Char(spell([symbol])[0])
  expect symbol_of(character) == symbol
  expect is_letter(symbol) == (character is 'a'..='z')
}

expect characters.size == size
expect spell([space, apostrophe]) == " '"
expect symbol_of(each('7', '!', 'é', 'ĭ', 'ж')) is none
