import random
import unicode

fn divided(text: Str) -> Text { Content(text).pieces.map(piece => piece.text[..]).join("|") }

// These letters are too wide for a number, and never join one.
const label = "合計金額"

// Divides a word as it would be at the end of a longer one.
fn divided_after_label(word: Str) -> Text { divided(label + word).trim_prefix("合|計|金|額|") }

test "a number is one piece, however it's written" {
  number = each(
    "7",
    "1,234.50",
    "($1,234.50)",
    "-3.5e-10",
    "1.5E+3",
    "1.e-05",
    "-2.E+10",
    "12%",
    "2027-01-06",
    "10:30",
    "1.5M",
    "0xFF",
    "−4,5\u{a0}€",
    "1\u{202f}234",
    "1'000",
    "1½",
    "²³",
    "ⅩⅣ",
    "١٢٫٥",
    "１２３",
    ".5",
  )

  expect divided(number) == number and divided_after_label(number) == number
  expect Content(number).is_number
}

test "an amount is one piece with its sign and its currency" {
  (open, close) = each(("", ""), ("-", ""), ("−", ""), ("+", ""), ("(", ")"), ("", "-"))
  currency = each("", "$", "€", "R$", "HK$", "CN¥", "Rs.", "R$\u{a0}", "CHF\u{a0}", "kr.\u{a0}")
  digits = each("5", "1,200.00", "1.200,00", "1’200", "1ʼ200", "1\u{202f}200", "1 200,00")
  amount = "{open}{currency}{digits}{close}"
  expect divided("a {amount} b") == "a| |{amount}| |b" and divided_after_label(amount) == amount
  expect Content(amount).is_number
}

// A word's shape has a 0 for each digit, an a for each letter that's 1 wide, a W for each that's 2
// wide, a - for each hyphen, and a . for anything else.
table glyphs_for(shape: Char) -> Str {
  '0'  => "0 7 ５ ٣ ७ ½ ²"
  'a'  => "e S K ł ё е\u{308} Δ ر ש บ रु ﾙ ʼ"
  'W'  => "円 京 万 원 ド Ｅ টা"
  '-'  => "- \u{2010} \u{2011}"
  else => ". , / $ € ( ) + % # _ − – － ’ \u{a0} \u{2007} \u{2009} \u{202f} 👍"
}

// A number has a digit and letters at most 4 wide, and no hyphen and letter after its last digit.
fn is_number_shape(shape: Str) -> Bool {
  (_, some(after_digits)) = shape.cut_last('0') else return false
  shape.count("a") + 2 * shape.count("W") <= 4
    and not after_digits.starts_with("-a")
    and not after_digits.starts_with("-W")
}

test "a word with a digit and few letters is one number, and any other is divided as a long one is" {
  size = each(1..=7)
  var rng = random.new(size)
  marks = "0aW-.".char_list()
  for code in 0..marks.size.pow(size) {
    shape = List.filled_by(size, at => marks[code / marks.size.pow(at) % marks.size])
    word = shape
      .map(mark => rng.choice(glyphs_for(mark).words().list()) else panic("it has some"))
      .join("")
    expected = if is_number_shape(shape.map(mark => "{mark}").join("")) {
      word
    } else {
      divided_after_label(word)
    }

    expect divided("x {word}\u{3000}y") == "x| |{expected}|\u{3000}|y"
    expect Content(word, whole_words: code % 2 == 0).is_number
      == (shape.has('0') and expected == word)
  }
}

test "any letter can name a currency, on either side of an amount, up to a width of 4" {
  for code in 0..0x2_0000 {
    letter = Char.of(u32(code)) else continue
    if not unicode.is_letter(letter) { continue }

    rest = "x".repeat(4 - unicode.char_width(letter))
    expect Content("-{letter}{rest}/1 250").is_number
    expect Content("1 250\u{a0}{rest}{letter}-").is_number
    expect not Content("-{letter}{rest}x/1 250").is_number
  }
}

test "a sign or a digit that joins a letter doesn't change the width of the letters" {
  expect Content("5/abc\u{d4e}-").is_number
  expect not Content(each("abcd/\u{d4e}5", "abcd/\u{e33}5")).is_number
}

test "a number is one piece whatever its exponent looks like" {
  mantissa = each("1", "1.", "1,", "-1.5", ".5", "0x1.", "0x1.8", "0x1.f")
  number = "{mantissa}{each("e", "E", "d", "D", "p")}{each("", "+", "-", "−")}05"
  expect divided(number) == number and divided_after_label(number) == number
}

test "a number is one piece with the Chinese, Japanese or Korean powers of ten in it" {
  power = each("十百千万萬亿億兆십백천만억조".char_list())
  number = each("3{power}", "3{power}5000", "1.5{power}", "２千{power}", "1{power}2,000万")
  expect divided("約{number}円です") == "約|{number}|円|で|す"
}

test "two to five groups of digits are one number and one word, and more are a list" {
  first = each("1", "-12", "($123", "١٢")
  middle = List.filled(each(0..7), "000")
  last = each("567", "567,89", "567.5%)", "567kg", "567½", "٥٦٧")
  groups = ["{first}"] + middle.map(group => "{group}") + ["{last}"]
  content = Content(groups.join(each(" ", "  ", "\t")), whole_words: each(false, true))

  pieces = content.pieces.map(piece => piece.text).filter(text => text != " ")
  expect pieces == if groups.size <= 5 { [groups.join(" ")] } else { groups }
  expect content.is_number == (groups.size <= 5)
}

test "a space only groups digits between a short first group and a group of three" {
  left = each("2027", "101.5", "1,234", "2x4", "12%", "12,", "½", "-")
  expect divided("{left} 100") == "{left}| |100"
  expect divided("{left} 100 200") == "{left}| |100 200"

  right = each("10", "1000", "1,000", "-100", "$100", ".100")
  expect divided("5 {right}") == "5| |{right}"
  expect divided("5 100 {right}") == "5 100| |{right}"
}

test "a grouped number ends at its decimals, a line break or a wide space" {
  expect divided("1 234,5 678 900") == "1 234,5| |678 900"
  expect divided("1\n234") == "1|\n|234"
  expect divided("1\u{3000}2 345\u{3000}678") == "1|\u{3000}|2 345|\u{3000}|678"
  expect divided("1 \u{3000}234") == "1| |\u{3000}|234"
  expect divided("net:1 234/kg") == "n|e|t|:1 234/|k|g"
  expect Content("net:1 234/kg").longest_word == 12
}

test "ASCII letters before a hyphen and a digit belong to that number, however many they are" {
  before = each("", "#", "06-", "2027/")
  letters = "aZ".repeat(15)[..each(1, 3, 4, 30)]
  hyphen = each("-", "\u{2010}", "\u{2011}")
  number = "{before}{letters}{hyphen}{each("7", "1042", "1042b", "1.5", "１２")}"
  expect divided("a {number} b") == "a| |{number}| |b" and divided_after_label(number) == number
  expect Content(number).is_number
}

test "a reference may be grouped with spaces, unless its word has an earlier digit" {
  expect divided("INV-1 042") == "INV-1 042" and divided_after_label("INV-1 042") == "INV-1 042"
  expect divided("06-a-1 042") == "06-a-1| |042"
}

test "in a long word, no other letters join a number across a hyphen" {
  expect divided_after_label("ab-cd-5") == "a|b|-cd-5"
  expect divided_after_label("ab--5") == "a|b|--5"
  expect divided_after_label("ab-.5") == "a|b|-.5"
  expect divided_after_label("ab-c5") == "a|b|-c5"
  expect divided_after_label("ab/5") == "a|b|/5"
  expect divided_after_label("ab -5") == "a|b| |-5"
  expect divided_after_label("ab-") == "a|b|-"

  other = each("é", "e\u{301}", "я", "万")
  expect divided_after_label("a{other}-5") == "a|{other}|-5"
  expect divided_after_label("a{other}bc-5") == "a|{other}|bc-5"
}

test "a number stays whole inside a longer word" {
  expect divided("net:1,250.00/kg") == "n|e|t|:1,250.00/|k|g"
  expect divided("合計1,250円です") == "合|計|1,250|円|で|す"
  expect not Content("total:1").is_number and not Content("-").is_number
}

test "in a long word, other letters only join a number from inside, or as a currency or reference" {
  expect divided_after_label("i.e+5") == "i|.|e|+5" and divided_after_label("i.e-5") == "i|.e-5"
  expect divided_after_label("1.e-mail") == "1.|e|-|m|a|i|l"
  expect divided_after_label("06-Jan-2027") == "06-Jan-2027"
  expect divided_after_label("/2027/news/15") == "/2027/|n|e|w|s|/15"
  expect divided_after_label("1円/a+5") == "1|円|/|a|+5"
    and divided_after_label("1円/a-5") == "1|円|/a-5"
  expect divided_after_label("1-a円-5") == "1-|a|円|-5"
  expect divided_after_label("cost$5") == "c|o|s|t|$5"
  expect divided_after_label("万一") == "万|一"
}

test "a letter that joins the digit after it doesn't take that digit out of its number" {
  expect divided("\u{d4e}123") == "\u{d4e}123" and divided_after_label("\u{d4e}123") == "\u{d4e}123"
}

test "no character before or after two digits parts them" {
  for code in 0xa0..0x2_0000 {
    other = Char.of(u32(code)) else continue
    if other.is_unsafe_to_print() or unicode.category(other) is :unassigned { continue }
    expect divided("{other}12{other}").contains("12")
    expect divided_after_label("{other}12{other}").contains("12")
  }
}

test "other words are divided into the characters that a reader sees" {
  expect divided("e\u{301}-👍🏽") == "e\u{301}|-|👍🏽"
}

test "words can be kept whole, which doesn't make them numbers" {
  content = Content("total:1 warehouse", whole_words: true)
  expect content.pieces.map(piece => piece.text) == ["total:1", " ", "warehouse"]
  expect content.narrowest == 9
  expect not Content(each("total:1", "net 1", "1 net", ""), whole_words: true).is_number
}

const all_spaces: List<Char> = List
  .filled_by(0x1_0000, code => code)
  .filter_map(code => Char.of(u32(code)))
  .filter(c => unicode.category(c) is :space_separator)

// These are the no-break and thin spaces, which may group a number's digits.
fn is_binding(space: Char) -> Bool {
  space is '\u{a0}' | '\u{2006}'..='\u{200a}' | '\u{202f}' | '\u{205f}'
}

test "only a no-break or a thin space holds any digits together, and a plain one only groups" {
  space = each(all_spaces)
  expect divided("1{space}23") == if is_binding(space) { "1{space}23" } else { "1|{space}|23" }
  expect divided("1{space}234")
    == if is_binding(space) or space == ' ' { "1{space}234" } else { "1|{space}|234" }
}

test "texts with any other space between them need no more width than they do apart" (
  left: Text,
  right: Text,
  whole_words: Bool,
) {
  for space in all_spaces.filter(space => not is_binding(space)) {
    // After a plain space, `right` mustn't be able to complete a group of three.
    digits = if space == ' ' { "3456" } else { "34" }
    parts = ["{left}12", "{space}", "{digits}{right}"]
    apart = parts.map(part => Content(part, whole_words).narrowest).max() catch _ { return }
    expect Content(parts.join(""), whole_words).narrowest == apart
  }
}

test "blanks are tidied, and line breaks inside the text are kept" {
  expect divided(" a \t b \r\n\n c\n") == "a| |b|\n|\n|c"
  expect divided(" \n") == ""
  expect divided("\u{c}a\r") == "a"
}

test "a leading U+FEFF is text like any other" { expect divided("\u{feff}a") == "\u{feff}|a" }

test "widths are those on the page" {
  content = Content("Warehouse 1,250 日本")
  expect content.narrowest == 5 and content.longest_word == 9
  expect Content("日本").narrowest == 2 and Content("日本").longest_word == 4
}

test "a character that would upset the printer is refused" {
  expect Content("a\u{1b}[2J") fails Unprintable { character: '\u{1b}' }
  expect Content("a\rb") fails Unprintable { character: '\r' }
}

test "only blanks are ever dropped" (text: Text, whole_words: Bool) {
  content = Content(text, whole_words) catch _ { return }
  kept = content.pieces.map(piece => piece.text[..]).join("")
  expect kept.words().list() == text.words().list()
}
