// What counts as a number, and so is never split. Three rules apply, in this order:
//
// 1. Digits that are grouped with spaces, as in -1 234 567,89, are made one word. The other two
//    rules only look inside a word.
// 2. A word with a digit and few letters is all one number, as -S/1,250, HK$5 and INV-1042 are.
//    Most numbers are settled here.
// 3. Any other word has only the numbers inside it kept whole, as in balance:1,250.00. It may be a
//    link, or a whole sentence in Chinese or Thai, so it has to be possible to cut it.
import unicode

// Divides a word into its numbers and its other characters, by rules 2 and 3.
pub fn divide_word(word: Str) -> List<Str> {
  all = characters(word)
  if is_number_with_few_letters(all) { return [word] }

  var parts = List<Str>(), start = 0
  for size in part_sizes(all) {
    parts.push(word[start..start + size])
    start += size
  }

  parts
}

// Rule 1: digits that are grouped with spaces.

// More groups of digits than this are taken for a list.
const most_groups = 5

// Given a line's words with a " " between them, makes one word of each grouped number.
pub fn join_digit_groups(words: [Str]) -> List<Text> {
  var joined = List<Text>(), at = 0
  while at < words.size {
    groups = 1 + count_later_groups(words[at..])
    run = words[at..at + 2 * groups - 1]
    if groups <= most_groups {
      joined.push(run.join(""))
    } else {
      for word in run { joined.push(word) }
    }

    at += run.size
  }

  joined
}

// Counts the groups of three digits that follow on from the first word.
fn count_later_groups(words: [Str]) -> Size {
  var count: Size = 0
  while words[2 * count..] is [before, " ", group, ..] {
    if leading_digits(group.char_list()) != 3 or not ends_in_group(before) { break }
    count += 1
  }

  count
}

// The word ends in one to three digits, and has no others.
fn ends_in_group(word: Str) -> Bool {
  chars = word.char_list()
  digits = chars.count(is_decimal)
  1 <= digits <= 3 and chars.last_items(digits).all(is_decimal)
}

fn leading_digits(chars: [Char]) -> Int { chars.find_where(c => not is_decimal(c)) else chars.size }

// A group counts only 0 to 9, in any script, since other digits don't stand for a power of ten.
// That keeps m² 100 two numbers, and lets 1 567½ be one.
fn is_decimal(c: Char) -> Bool { unicode.category(c) is :decimal_number }

// The characters that rules 2 and 3 work on.

// Inside a word, any numeral is a digit, so that 1½, ²³ and ⅩⅣ aren't split either.
pub fn is_digit(c: Char) -> Bool {
  unicode.category(c) is :decimal_number | :letter_number | :other_number
}

// A joining letter is one that rule 3 may take into a number, and any other letter ends one. A sign
// is whatever is neither a digit nor a letter, such as punctuation or a no-break space.
type Kind = digit | joining_letter | other_letter | sign

const powers_of_ten = "十百千万萬亿億兆십백천만억조"

// Any ASCII letter may be part of a unit, an exponent or a code, as in 1.5km, 3e10 and 0xFF. The
// apostrophe ʼ groups digits, as in 1ʼ250, and is listed because Unicode calls it a letter.
fn is_joining_letter(c: Char) -> Bool {
  c is 'a'..='z' | 'A'..='Z' | 'ʼ' or powers_of_ten.chars.has(c)
}

fn kind_of(c: Char) -> Kind {
  if is_joining_letter(c) { return :joining_letter }
  if is_digit(c) { return :digit }
  if unicode.is_letter(c) { :other_letter } else { :sign }
}

// A few letters join the character after them, so a digit needn't come first in its grapheme.
fn kind_of_grapheme(text: Str) -> Kind {
  if text.chars.any(is_digit) { :digit } else { kind_of(text.char_list()[0]) }
}

// One character as a reader sees it, with any accents.
data Character { text: Str, kind: Kind }

fn characters(word: Str) -> List<Character> {
  unicode.graphemes(word).map(text => Character { text, kind: kind_of_grapheme(text) })
}

fn Character.is_hyphen(self) -> Bool { @text is "-" | "\u{2010}" | "\u{2011}" }

fn Character.is_letter(self) -> Bool { @kind is :joining_letter | :other_letter }

// Rule 2: a word with a digit and few letters.

const most_letter_width = 4

// Counting the letters means that no currency has to be known. The exception is a word like 2-bed.
fn is_number_with_few_letters(word: [Character]) -> Bool {
  last_digit = word.find_last_where(character => character.kind is :digit) else return false
  if word[last_digit + 1..] is [sign, next, ..] and sign.is_hyphen() and next.is_letter() {
    return false
  }

  word.sum(character => character.letter_width()) <= most_letter_width
}

// A letter's vowel signs count towards its width, but a sign or a digit that it joins doesn't.
fn Character.letter_width(self) -> Int {
  @text.char_list().sum(c => {
    if unicode.is_letter(c) or unicode.category(c) is :spacing_mark {
      unicode.char_width(c)
    } else {
      0
    }
  })
}

// Rule 3: the numbers inside any other word.

// Lists the size in bytes of each number and each other character. A number is a stretch of digits,
// signs and attached letters that has a digit in it.
fn part_sizes(word: [Character]) -> List<Int> {
  var sizes = List<Int>(), start = 0
  for fits in fits_in_number(word).chunks_by(fit => fit) {
    stretch = word[start..start + fits.size]
    start += fits.size
    if has_digit(stretch) {
      sizes.push(stretch.sum(character => character.text.size))
    } else {
      for character in stretch { sizes.push(character.text.size) }
    }
  }

  sizes
}

// Says of each character whether it's a digit, a sign or a letter that's attached to a number.
fn fits_in_number(word: [Character]) -> List<Bool> {
  var fits = List<Bool>()
  runs = word.chunks_by(character => character.kind is :digit | :joining_letter)
  for at, run in runs {
    first_attached = run.size - attached_size(runs, at)
    for place, character in run {
      fits.push(character.kind is :sign or place >= first_attached)
    }
  }

  fits
}

// Counts the characters at the end of a run that belong to a number. The runs are of digits and
// joining letters, and of whatever is between those. Letters that touch a digit belong to it, as in
// length=1.5km and 合計3万5000.
fn attached_size(runs: [[Character]], at: Int) -> Int {
  if has_digit(runs[at]) or leads_to_digits(runs, at) {
    runs[at].size
  } else {
    reference_size(runs, at)
  }
}

// Up to three letters that touch no digit are still part of the number after them, if they're
// inside it, as in accuracy=1.e-05, or name its currency, as in refunds=HK$5 and refunds=Rs.5.
fn leads_to_digits(runs: [[Character]], at: Int) -> Bool {
  [letters, signs, digits, ..] = runs[at..] else return false
  if letters.size > 3 or not are_signs(signs) or not has_digit(digits) { return false }

  is_inside = at >= 2 and are_signs(runs[at - 1]) and has_digit(runs[at - 2])
  first_sign = signs[0].text.char_list()[0]
  is_inside or first_sign is '.' | '\u{a0}' or unicode.category(first_sign) is :currency_symbol
}

// Counts the ASCII letters at the end of a run that are followed by a hyphen and a digit, as in
// ORDER-1042. Without them, the number would look negative.
fn reference_size(runs: [[Character]], at: Int) -> Int {
  [letters, [sign], [digit, ..], ..] = runs[at..] else return 0
  if not sign.is_hyphen() or digit.kind is not :digit { return 0 }

  other = letters.find_last_where(
    letter => letter.kind is not :joining_letter or not letter.text.is_ascii()
  )
  letters.size - 1 - (other else -1)
}

fn has_digit(run: [Character]) -> Bool { run.any(character => character.kind is :digit) }

fn are_signs(run: [Character]) -> Bool { run.all(character => character.kind is :sign) }
