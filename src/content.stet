// A cell's text, divided into the pieces that a line break may come between. This is the one place
// that says how wide text prints, and numbers.stet says what a number is.
import unicode
import ./numbers { divide_word, is_digit, join_digit_groups }

// A whole number, one character as a reader sees it, a word that's kept whole, a space or a line
// break.
pub type Piece { pub readonly text: Text, pub readonly width: Size }
  claim @width == unicode.display_width(@text)

fn Piece.of(text: Str) -> Piece { Piece { text, width: unicode.display_width(text) } }

pub fn Piece.is_gap(self) -> Bool { is_gap_text(@text) }

pub fn Piece.is_wide_space(self) -> Bool { @text.chars.any(is_wide_space) }

pub spec fn spelled(pieces: [Piece]) -> [u8] { pieces.flat_map(piece => piece.text.bytes) }

pub type Content {
  // There's one space between words, and no gap at either end.
  pub readonly pieces: List<Piece>,
  // The least width that splits no piece.
  pub readonly narrowest: Size,
  // The least width that cuts no word.
  pub readonly longest_word: Size,
  // The cell holds one number and nothing else.
  pub readonly is_number: Bool,
}
  claim every piece in @pieces { piece.width <= @narrowest }
  claim @narrowest == 0 or any piece in @pieces { piece.width == @narrowest }

pub data Unprintable { character: Char }

// Fails with `Unprintable` at the first character that would upset a terminal or a printer.
pub fn Content.new(text: Str, whole_words: Bool = false) -> Content {
  words = words_and_gaps(text)
  var pieces = List<Piece>(), longest_word: Size = 0, most_parts: Size = 0
  for word in words {
    if is_gap_text(word) {
      pieces.push(Piece.of(word))
      continue
    }

    refuse_unprintable(word)
    parts = divide_word(word).map(Piece.of)
    longest_word = max(longest_word, parts.sum(part => part.width))
    most_parts = max(most_parts, parts.size)
    if whole_words { pieces.push(Piece.of(word)) } else { pieces.append(parts) }
  }

  is_number = words is [only] and most_parts == 1 and only.chars.any(is_digit)
  narrowest = pieces.map(piece => piece.width).max() else 0
  Content { pieces, narrowest, longest_word, is_number }
}

fn is_gap_text(text: Str) -> Bool { text == " " or text == "\n" }

fn refuse_unprintable(word: Str) {
  for character in word.chars {
    if character.is_unsafe_to_print() { fail Unprintable { character } }
  }
}

// Lists a text's words, with a " " or a "\n" for each gap. A number that's grouped with spaces is
// one word.
fn words_and_gaps(text: Str) -> List<Text> {
  var words = List<Text>()
  for line_number, line in text.trim().replace("\r\n", "\n").split('\n').list() {
    if line_number > 0 { words.push("\n") }
    words.append(join_digit_groups(words_and_spaces(line)))
  }

  words
}

const blanks = ascii_set(" \t")

// Lists a line's words, with a " " for each run of blanks between them.
fn words_and_spaces(line: Str) -> List<Str> {
  var words = List<Str>()
  for unbroken in line.split_in(blanks).filter(run => not run.is_empty()) {
    if not words.is_empty() { words.push(" ") }
    words.append(split_at_wide_spaces(unbroken))
  }

  words
}

fn is_wide_space(c: Char) -> Bool { c is '\u{1680}' | '\u{2000}'..='\u{2005}' | '\u{3000}' }

// A wide space, such as Japanese text uses, ends a word or a number as an ordinary one does. It's
// still printed, so it's returned as a word of its own.
fn split_at_wide_spaces(text: Str) -> List<Str> {
  var words = List<Str>(), start: Size = 0
  for (at, c) in unicode.char_indices(text) {
    if not is_wide_space(c) { continue }

    end = at + c.utf8_size()
    words.extend([text[start..at], text[at..end]])
    start = end
  }

  words.push(text[start..])
  words.filter(word => not word.is_empty())
}
