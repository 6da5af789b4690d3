// A cell's text, divided into the pieces that a line break may come between. This is the one place
// that says what a number is and how wide text prints.
import unicode

// A whole number, one character as a reader sees it, a word that's kept whole, a space or a line
// break.
pub type Piece { pub readonly text: Text, pub readonly width: Size }
  claim @width == unicode.display_width(@text)

fn Piece.of(text: Str) -> Piece { Piece { text, width: unicode.display_width(text) } }

pub fn Piece.is_gap(self) -> Bool { @text == " " or @text == "\n" }

pub fn Piece.is_wide_space(self) -> Bool { @text.chars.any(is_wide_space) }

pub spec fn spelled(pieces: [Piece]) -> [u8] { pieces.flat_map(piece => piece.text.bytes) }

pub type Content {
  // There's one space between words, and no gap at either end.
  pub readonly pieces: List<Piece>,
  // The least width that splits no piece.
  pub readonly narrowest: Size,
  // The least width that cuts no word.
  pub readonly longest_word: Size,
  // The cell holds one number and nothing else.
  pub readonly is_number: Bool,
}
  claim every piece in @pieces { piece.width <= @narrowest }
  claim @narrowest == 0 or any piece in @pieces { piece.width == @narrowest }

pub data Unprintable { character: Char }

const blanks = ascii_set(" \t")

pub fn Content.new(text: Str, whole_words: Bool = false) -> Content {
  var pieces = List<Piece>(), longest_word: Size = 0, is_number = false
  for line_number, line in text.trim().replace("\r\n", "\n").split('\n').list() {
    if line_number > 0 { pieces.push(Piece.of("\n")) }

    for word in join_digit_groups(words_and_spaces(line)) {
      if word == " " {
        pieces.push(Piece.of(word))
        continue
      }

      parts = divide_word(word)
      longest_word = max(longest_word, parts.sum(part => part.width))
      is_number = pieces.is_empty() and parts.size == 1 and has_digit(characters(word))
      if whole_words { pieces.push(Piece.of(word)) } else { pieces.append(parts) }
    }
  }

  narrowest = pieces.map(piece => piece.width).max() else 0
  Content { pieces, narrowest, longest_word, is_number }
}

// Lists a line's words, with a " " for each run of blanks between them.
fn words_and_spaces(line: Str) -> List<Str> {
  var words = List<Str>()
  for unbroken in line.split_in(blanks).filter(run => not run.is_empty()) {
    if not words.is_empty() { words.push(" ") }
    words.append(split_at_wide_spaces(unbroken))
  }

  words
}

fn is_wide_space(c: Char) -> Bool { c is '\u{1680}' | '\u{2000}'..='\u{2005}' | '\u{3000}' }

// A wide space, such as Japanese text uses, ends a word or a number as an ordinary one does. It's
// still printed, so it's returned as a word of its own.
fn split_at_wide_spaces(text: Str) -> List<Str> {
  var words = List<Str>(), start: Size = 0
  for (at, c) in unicode.char_indices(text) {
    if not is_wide_space(c) { continue }

    end = at + c.utf8_size()
    words.extend([text[start..at], text[at..end]])
    start = end
  }

  words.push(text[start..])
  words.filter(word => not word.is_empty())
}

// More groups of digits than this are taken for a list.
const most_groups = 5

// Makes one word of each number that's grouped with spaces, such as -1 234 567,89.
fn join_digit_groups(words: [Str]) -> List<Text> {
  var joined = List<Text>(), at = 0
  while at < words.size {
    groups = 1 + count_later_groups(words[at..])
    run = words[at..at + 2 * groups - 1]
    if groups <= most_groups {
      joined.push(run.join(""))
    } else {
      for word in run { joined.push(word) }
    }

    at += run.size
  }

  joined
}

// Counts the groups of three digits that follow on from the first word.
fn count_later_groups(words: [Str]) -> Size {
  var count: Size = 0
  while words[2 * count..] is [before, " ", group, ..] {
    if leading_digits(group.char_list()) != 3 or not ends_in_group(before) { break }
    count += 1
  }

  count
}

// The word ends in one to three digits, and has no others.
fn ends_in_group(word: Str) -> Bool {
  chars = word.char_list()
  digits = chars.count(is_decimal)
  1 <= digits <= 3 and chars.last_items(digits).all(is_decimal)
}

fn leading_digits(chars: [Char]) -> Int { chars.find_where(c => not is_decimal(c)) else chars.size }

fn is_decimal(c: Char) -> Bool { unicode.category(c) is :decimal_number }

// An affix is a letter that numbers are written with.
type Kind = digit | affix | other_letter | sign

const powers_of_ten = "十百千万萬亿億兆십백천만억조"

fn kind_of(c: Char) -> Kind {
  if c is 'a'..='z' | 'A'..='Z' | 'ʼ' or powers_of_ten.chars.has(c) { return :affix }
  if unicode.category(c) is :decimal_number | :letter_number | :other_number { return :digit }
  if unicode.is_letter(c) { :other_letter } else { :sign }
}

// A few letters join the character after them, so a digit needn't come first in its grapheme.
fn kind_of_grapheme(text: Str) -> Kind {
  chars = text.char_list()
  if chars.any(c => kind_of(c) is :digit) { :digit } else { kind_of(chars[0]) }
}

data Character { text: Str, kind: Kind }

fn Character.is_hyphen(self) -> Bool { @text is "-" | "\u{2010}" | "\u{2011}" }

// A letter's vowel signs count towards its width, but a sign or a digit that it joins doesn't.
fn Character.letter_width(self) -> Int {
  @text.char_list().sum(c => {
    if unicode.is_letter(c) or unicode.category(c) is :spacing_mark {
      unicode.char_width(c)
    } else {
      0
    }
  })
}

fn characters(word: Str) -> List<Character> {
  for c in word.chars {
    if c.is_unsafe_to_print() { fail Unprintable { character: c } }
  }

  unicode.graphemes(word).map(text => Character { text, kind: kind_of_grapheme(text) })
}

fn has_digit(run: [Character]) -> Bool { run.any(character => character.kind is :digit) }

fn are_signs(run: [Character]) -> Bool { run.all(character => character.kind is :sign) }

// Up to three letters that touch no digit are still part of the number after them, if they're
// inside it, as in 1.e-05, or name its currency, as in HK$5 and Rs.5.
fn leads_to_digits(runs: [[Character]], at: Int) -> Bool {
  [letters, signs, digits, ..] = runs[at..] else return false
  if letters.size > 3 or not are_signs(signs) or not has_digit(digits) { return false }

  is_inside = at >= 2 and are_signs(runs[at - 1]) and has_digit(runs[at - 2])
  first_sign = signs[0].text.char_list()[0]
  is_inside or first_sign is '.' | '\u{a0}' or unicode.category(first_sign) is :currency_symbol
}

// Counts the ASCII letters at the end of a run that are followed by a hyphen and a digit, as in
// INV-1042. Without them, the number would look negative.
fn reference_size(runs: [[Character]], at: Int) -> Int {
  [letters, [sign], [digit, ..], ..] = runs[at..] else return 0
  if not sign.is_hyphen() or digit.kind is not :digit { return 0 }

  other = letters.find_last_where(letter => letter.kind is not :affix or not letter.text.is_ascii())
  letters.size - 1 - (other else -1)
}

const most_letter_width = 4

// A word with a digit and few letters is all one number, as -S/1,250 is, so that no currency has to
// be known. The exception is a word like 2-bed.
fn is_number_with_few_letters(word: [Character]) -> Bool {
  last_digit = word.find_last_where(character => character.kind is :digit) else return false
  if word[last_digit + 1..] is [sign, Character { kind: :affix | :other_letter, .. }, ..]
      and sign.is_hyphen() {
    return false
  }

  word.sum(character => character.letter_width()) <= most_letter_width
}

// In any other word, a number is digits, with the affixes that touch them, and the signs around and
// between those. Other letters are left out, since a sentence in Chinese or Thai is all one word.
fn divide_word(word: Str) -> List<Piece> {
  all = characters(word)
  if is_number_with_few_letters(all) { return [Piece.of(word)] }

  // Affixes that touch a digit count as digits, as in 1.5M, 3e10, 0xFF and 3万5000.
  var marked = List<Character>()
  runs = all.chunks_by(character => character.kind is :digit | :affix)
  for at, run in runs {
    is_numeric = has_digit(run) or leads_to_digits(runs, at)
    start = if is_numeric { 0 } else { run.size - reference_size(runs, at) }
    marked.extend(run[..start])
    for character in run[start..] { marked.push(Character { ..character, kind: :digit }) }
  }

  var pieces = List<Piece>()
  for run in marked.chunks_by(character => character.kind is :digit | :sign) {
    if has_digit(run) {
      pieces.push(Piece.of(run.map(character => character.text).join("")))
    } else {
      for character in run { pieces.push(Piece.of(character.text)) }
    }
  }

  pieces
}
