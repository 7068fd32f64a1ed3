// Any text can name a port, and the package's texts show names to an engineer.

import remarker { Mark, PortSetting, TrustTable }
import ./helpers/tables { mapped_port }

test "a name from a file with CR LF line endings doesn't overwrite its own refusal" {
  table = TrustTable.new([PortSetting { name: "home", trust: :untrusted }])
  refusal = "{table.rewrite("home\r", 0xb8)}" catch e { "{e}" }
  expect refusal == `port "home\u{d}" isn't in the table`
}

test "a port's name can't pin its problem on another port" {
  shop = mapped_port("shop is fine\nport uplink", [(46, 34)])
  expect remarker.validate([shop]).map(problem => "{problem}")
    == [`port "shop is fine\u{a}port uplink" can output mark 34, so it has to map 34 to itself`]
}

test "a port's name can't hide why the marked call was refused" {
  name = "shop\u{1b}[8m"
  table = TrustTable.new([mapped_port(name, [])])
  refusal = "{table.honoring_customer_marks([name]).summaries()[0]}" catch e { "{e}" }
  expect refusal == `port "shop\u{1b}[8m" is mapped, so its marks can't be honored as sent`
}

fn building_failure(settings: [PortSetting]) -> Text? {
  _ = TrustTable.new(settings) catch e { return "{e}" }
  none
}

test "a port's name can't pose as another problem" {
  rules: List<(Mark, Mark)> = [(46, 34)]
  expect building_failure([mapped_port("shop is listed more than once; port uplink", rules)])
    == `port "shop is listed more than once; port uplink" can output mark 34, `
      + "so it has to map 34 to itself"

  shop = mapped_port("shop", [])
  expect building_failure([shop, shop, mapped_port("uplink", rules)])
    == "port shop is listed more than once; "
      + "port uplink can output mark 34, so it has to map 34 to itself"
}

test "a name is quoted in each of its problems" {
  row = PortSetting { name: "a b", trust: :untrusted }
  expect building_failure([row, row, mapped_port("a b", [(46, 0), (46, 34), (10, 8)])])
    == `port "a b" is listed more than once; port "a b" is listed more than once; `
      + `port "a b" has rules that disagree about mark 46`
}

fn heading_of(name: Str) -> Text {
  table = TrustTable.new([PortSetting { name, trust: :trusted }])
  "{table.summaries()[0]}".lines()[0]
}

test heading_of {
  "  to 0: 1-63"     => `"  to 0: 1-63" (trusted)`
  `a"b`              => `"a\u{22}b" (trusted)`
  "café"             => `"café" (trusted)`
  "xe-1/0/0:2.100_b" => "xe-1/0/0:2.100_b (trusted)"
  ""                 => `"" (trusted)`
  `a\`               => `"a\" (trusted)`
  "a,b"              => `"a,b" (trusted)`
  `"home"`           => `"\u{22}home\u{22}" (trusted)`
  `\u{22}`           => `"\u{5c}u{22}" (trusted)`
  "ge-0/0/1 Zürich"  => `"ge-0/0/1 Zürich" (trusted)`
  `edge\1 "a"`       => `"edge\1 \u{22}a\u{22}" (trusted)`
  "a\rb"             => `"a\u{d}b" (trusted)`
  "\u{1b}[8mhidden"  => `"\u{1b}[8mhidden" (trusted)`
  "\u{202e}reversed" => `"\u{202e}reversed" (trusted)`
}

test "a name that spells out an escape isn't shown as the name that has the character" {
  expect heading_of(`home\u{d}`) != heading_of("home\r")
  expect heading_of(`home\u{22}`) != heading_of(`home"`)
}

test "a long name is shown in full" {
  name = "ge-0/0/1 ".repeat(10_000)
  expect heading_of(name) == "\"{name}\" (trusted)"
}

test "a port's name can't forge the lines of a summary" {
  name = "home (untrusted)\n  unchanged: 0\n  to 0: 1-63\nuplink"
  table = TrustTable.new([PortSetting { name, trust: :trusted }])
  expect "{table.summaries()[0]}".lines() == [
    `"home (untrusted)\u{a}  unchanged: 0\u{a}  to 0: 1-63\u{a}uplink" (trusted)`,
    "  unchanged: 0-63",
  ]
}

test "a space in a name can be seen in a failure" {
  table =
    TrustTable.new([PortSetting { name: "home", trust: :untrusted }, mapped_port("the shop", [])])
  unknown = "{table.rewrite("home ", 0xb8)}" catch e { "{e}" }
  expect unknown == `port "home " isn't in the table`
  mapped = "{table.honoring_customer_marks(["the shop"]).summaries()[0]}" catch e { "{e}" }
  expect mapped == `port "the shop" is mapped, so its marks can't be honored as sent`
}

// Returns every kind of text that the package writes about a port with this name.
fn texts_about(name: Str) -> List<Text> {
  unstable = mapped_port(name, [(46, 34)])
  disputed = mapped_port(name, [(46, 46), (46, 0)])
  empty = TrustTable.new([])
  table = TrustTable.new([mapped_port(name, [])])

  var texts = remarker.validate([unstable, disputed]).map(problem => "{problem}")
  _ = TrustTable.new([unstable, disputed]) catch e { texts.push("{e}") }
  _ = empty.rewrite(name, 0) catch e { texts.push("{e}") }
  _ = empty.honoring_customer_marks([name]) catch e { texts.push("{e}") }
  _ = table.honoring_customer_marks([name]) catch e { texts.push("{e}") }
  texts + table.summaries().map(summary => "{summary}")
}

// Stet keeps a file name's invalid byte as the character that's this far above it.
const invalid_byte_base = 0x10fe00

// Turns each escape back into its character.
fn unescaped(text: Str) -> Text {
  var result = ""
  for at, piece in text.split('\\').list() {
    if at == 0 {
      result.add(piece)
    } else if piece.starts_with(`u{`) or piece.starts_with(`x{`) {
      (digits, rest) = piece[2..].cut('}')
      number = digits.parse_digits(16) else panic("'{digits}' isn't a number")
      code = if piece.starts_with("x") { invalid_byte_base + number } else { number }
      result.push_char(Char.of(u32(code)) else panic("{code} isn't a character"))
      result.add(rest else panic("an escape isn't closed"))
    } else {
      result.add("\\{piece}")
    }
  }

  result
}

// A name is drawn in pieces, so that it often has a quote, a line break or something like an
// escape.
type Piece =
  | text(Text)
  | char(Char)
  | plain
  | quote
  | line_break
  | backslash
  | u_brace
  | x_brace
  | digits_brace

fn name_of(pieces: [Piece]) -> Text {
  pieces
    .map(piece => match piece {
      :text(text) => text
      :char(char) => "{char}"
      :plain => "ge-0/1"
      :quote => `"`
      :line_break => "\n"
      :backslash => "\\"
      :u_brace => `u{`
      :x_brace => `x{`
      :digits_brace => `fe}`
    })
    .join("")
}

const plain_bytes = "abcdefghijklmnopqrstuvwxyzABCDEFGHIJKLMNOPQRSTUVWXYZ0123456789-_./:"

// Reads the name that a text begins with, knowing only the rule. Returns it and what follows it.
fn read_name(text: Str) -> (Text, Text) {
  if text.strip_prefix(`"`) is some(quoted) {
    (inside, rest) = quoted.cut('"')
    expect inside.is_empty() or inside.bytes.any(byte => not plain_bytes.has(byte))
    return (unescaped(inside), rest else panic("the quote isn't closed"))
  }

  size = text.bytes.find_where(byte => not plain_bytes.has(byte)) else text.size
  expect size > 0
  (text[..size], text[size..])
}

// Wherever a text has a name, a reader gets this very name, and the words around it are as usual.
fn expect_readable(name: Str) {
  texts = texts_about(name)
  expect texts.size == 8
  for at, plain in texts_about("NAME") {
    expect texts[at].count("\n") == plain.count("\n")
    for char in texts[at].chars { expect char == '\n' or not char.is_unsafe_to_print() }

    var unread = copy texts[at]
    for position, words in plain.split_text("NAME").list() {
      if position > 0 {
        (found, rest) = read_name(unread)
        expect found == name
        unread = rest
      }

      unread = copy (unread.strip_prefix(words) else panic("'{words}' should come next"))
    }

    expect unread == ""
  }
}

test "every text is safe to print, and shows the exact name and where it ends" (
  pieces: List<Piece>,
) {
  expect_readable(name_of(pieces))
}

test "a name can be read out of every text, whichever ASCII character it has, and wherever" {
  for code in 0..128 {
    char = Char(u8(code))
    for name in ["{char}", "{char}a", "a{char}", "a{char}b"] { expect_readable(name) }
  }
}
