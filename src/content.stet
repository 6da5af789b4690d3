// A cell's text, divided into the pieces that a line break may come between. This is the one place
// that says what a number is and how wide text prints.
import unicode

// A whole number, one character as a reader sees it, a word that's kept whole, a space or a line
// break.
pub type Piece { pub readonly text: Text, pub readonly width: Size }
  claim @width == unicode.display_width(@text)

fn Piece.of(text: Str) -> Piece { Piece { text, width: unicode.display_width(text) } }

pub fn Piece.is_gap(self) -> Bool { @text == " " or @text == "\n" }

pub spec fn spelled(pieces: [Piece]) -> [u8] { pieces.flat_map(piece => piece.text.bytes) }

pub type Content {
  // There's one space between words, and no gap at either end.
  pub readonly pieces: List<Piece>,
  // The least width that splits no piece.
  pub readonly narrowest: Size,
  // The least width that cuts no word.
  pub readonly longest_word: Size,
  // The cell holds one number and nothing else.
  pub readonly is_number: Bool,
}
  claim every piece in @pieces { piece.width <= @narrowest }
  claim @narrowest == 0 or any piece in @pieces { piece.width == @narrowest }

pub data Unprintable { character: Char }

const blanks = ascii_set(" \t")

pub fn Content.new(text: Str, whole_words: Bool = false) -> Content {
  var pieces = List<Piece>(), longest_word: Size = 0, is_number = false
  for line_number, line in text.trim().replace("\r\n", "\n").split('\n').list() {
    if line_number > 0 { pieces.push(Piece.of("\n")) }

    for position, word in line.split_in(blanks).filter(word => not word.is_empty()) {
      if position > 0 { pieces.push(Piece.of(" ")) }
      parts = divide_word(word)
      longest_word = max(longest_word, parts.sum(part => part.width))
      is_number = pieces.is_empty() and parts.size == 1 and has_digit(characters(word))
      if whole_words { pieces.push(Piece.of(word)) } else { pieces.append(parts) }
    }
  }

  narrowest = pieces.map(piece => piece.width).max() else 0
  Content { pieces, narrowest, longest_word, is_number }
}

pub fn Content.text(self) -> Text {
  claim result.bytes == spelled(@pieces)

  @pieces.map(piece => piece.text[..]).join("")
}

type Kind = digit | ascii_letter | other_letter | sign

fn kind_of(c: Char) -> Kind {
  if c is 'a'..='z' | 'A'..='Z' { return :ascii_letter }
  if unicode.category(c) is :decimal_number | :letter_number | :other_number { return :digit }
  if unicode.is_letter(c) { :other_letter } else { :sign }
}

// A few letters join the character after them, so a digit needn't come first in its grapheme.
fn kind_of_grapheme(text: Str) -> Kind {
  chars = text.char_list()
  if chars.any(c => kind_of(c) is :digit) { :digit } else { kind_of(chars[0]) }
}

data Character { text: Str, kind: Kind }

fn characters(word: Str) -> List<Character> {
  for c in word.chars {
    if c.is_unsafe_to_print() { fail Unprintable { character: c } }
  }

  unicode.graphemes(word).map(text => Character { text, kind: kind_of_grapheme(text) })
}

fn has_digit(run: [Character]) -> Bool { run.any(character => character.kind is :digit) }

// The e in 1.e-05, which is how NumPy writes 0.00001, touches no digit.
fn is_bare_exponent(runs: [[Character]], at: Int) -> Bool {
  [whole, [point], [letter], [sign], power] =
    runs[max(at - 2, 0)..min(at + 3, runs.size)] else return false

  has_digit(whole)
    and point.text == "."
    and letter.text is "e" | "E"
    and sign.text is "+" | "-"
    and has_digit(power)
}

// A number is digits, with the ASCII letters that touch them, and the signs around and between
// those. Other letters are left out, since a sentence in Chinese or Thai is all one word.
fn divide_word(word: Str) -> List<Piece> {
  // Letters that touch a digit count as digits, as in 1.5M, 3e10 and 0xFF.
  var marked = List<Character>()
  all = characters(word)
  runs = all.chunks_by(character => character.kind is :digit | :ascii_letter)
  for at, run in runs {
    is_numeric = has_digit(run) or is_bare_exponent(runs, at)
    for character in run {
      marked.push(if is_numeric { Character { ..character, kind: :digit } } else { character })
    }
  }

  var pieces = List<Piece>()
  for run in marked.chunks_by(character => character.kind is :digit | :sign) {
    if has_digit(run) {
      pieces.push(Piece.of(run.map(character => character.text).join("")))
    } else {
      for character in run { pieces.push(Piece.of(character.text)) }
    }
  }

  pieces
}
