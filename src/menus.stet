// What a menu is, and when two are identical.
import codec
import sha256
import unicode

pub type Item = Text
  where it.char_count() <= 100 and not item_key(it).is_empty(),
    "must have 1 to 100 characters, and can't be blank"

pub type Menu = List<Item> where 1 <= it.size <= 100, "must have 1 to 100 items"

// Two menus are identical if their keys are equal, which is when they name the same items. Order,
// repeats, case, extra spaces, invisible characters, a letter's width and the dot of an i make no
// difference.
//
// A key is stored with each menu, so that a draw needn't read the menus. To compare them another
// way, add a migration that marks them as stale (see menu_rule.stet). Past draws have their own
// copies, which must stay.
pub fn key(menu: [Text]) -> Text { codec.hex(sha256.sha256(plain_items(menu).join("\n"))) }

// Menus that name the same items have the same key, whatever their order and repeats.
pub proof fn same_items_same_key(one: [Text], other: [Text]) {
  require names_all(one, other), names_all(other, one)
  claim key(one) == key(other)

  same_members_sorted(plain_items(one), plain_items(other), (a, b) => a < b)
}

spec fn names_all(menu: [Text], items: [Text]) -> Bool {
  every item in items { menu.any(named => item_key(named) == item_key(item)) }
}

// None of these has a line break in it. A menu from an earlier release may have a blank item.
fn plain_items(menu: [Text]) -> List<Text> {
  claim result.strictly_sorted((a, b) => a < b)
  claim every item in menu { result.has(item_key(item)) != item_key(item).is_empty() }
  claim every plain in result { menu.any(item => item_key(item) == plain) }

  var items = menu.map(item => item_key(item)).filter(plain => not plain.is_empty())
  items.sort()
  items.dedup()
  items
}

fn item_key(item: Str) -> Text {
  var visible = ""
  for c in item.chars {
    if c.is_space() or c == braille_blank {
      visible.push(' ')
    } else if not is_invisible(c) {
      visible.push_char(c)
    }
  }

  with_plain_i(unicode.name_key(unicode.words(unicode.nfkc(visible)).join(" ")))
}

// Turkish pairs I with ı and İ with i, so all four have to be one letter. In a name's key, İ is an
// i and a separate dot, which may have other accents between them.
fn with_plain_i(take folded: Text) -> Text {
  if not folded.contains("ı") and not folded.contains("{dot_above}") { return folded }

  var plain = "", is_on_i = false
  for c in unicode.nfd(folded.replace("ı", "i")).chars {
    if unicode.category(c) is not :nonspacing_mark { is_on_i = c == 'i' }
    if not is_on_i or c != dot_above { plain.push_char(c) }
  }

  unicode.name_key(plain)
}

const dot_above: Char = '\u{307}'
const braille_blank: Char = '\u{2800}'
const object_placeholder: Char = '\u{fffc}'
const null_notehead: Char = '\u{1d159}'

fn is_invisible(c: Char) -> Bool {
  unicode.is_default_ignorable(c)
    or unicode.category(c) is :control | :format
    or c == object_placeholder
    or c == null_notehead
}

expect plain_items(["Tea", " Fish \t TACOS", "tea"]) == ["fish tacos", "tea"]
expect key(["Cr\u{ea}pe"]) == key(["CRE\u{302}PE"])
expect key(["fish\u{a0}ta\u{200b}cos"]) == key(["fish tacos"])
expect key(["fish\u{2800}ta\u{7f}cos"]) == key(["fish tacos"])
expect key(["tea"]) != key(["tea", "soup"])
expect key(["ż ıi"]) != key(["z ii"])
expect key(["fish", "tacos"]) != key(["fish\ntacos"])
expect Item.of(" \u{200b}") is none

// This was worked out with Python's hashlib. If it fails, the stored keys are stale, and a menu
// that's set from now on won't match an identical one that was set before.
expect key(["Tea", "Fish  tacos", "Stra\u{df}e", "CRE\u{302}PE"])
  == "0dc25c34ea8404ca078d8d9d0295e6b72686c70dafca6c392081b70a81bfd00c"

test "case, spaces and invisible characters don't disguise an item" (first: Text, second: Text) {
  plain = key(["{first} {second}"])
  expect key([unicode.lower("{first} {second}")]) == plain
  expect key(["\t{first}\u{a0}\n{second} "]) == plain
  expect key(["\u{feff}{first}\u{ad} \u{200b} {second}\u{fe0f}"]) == plain
}

// Each letter is tried bare, and with an accent that goes above it, below it or both.
test "every letter is the same in capitals and in small letters, by Turkish rules too" {
  for code in 0..=0x10ffff {
    c = Char.of(u32(code)) else continue
    if not unicode.is_upper(c) and not unicode.is_lower(c) { continue }
    for accents in ["", "\u{301}", "\u{307}", "\u{323}", "\u{328}\u{302}"] {
      item = unicode.nfkd("{c}{accents}")
      capitals = [item, item.replace("i", "İ")].map(text => unicode.upper(text))
      small = [item, item.replace("I", "ı").replace("İ", "i")].map(text => unicode.lower(text))
      for spelling in capitals + small { expect item_key(spelling) == item_key(item) }
    }
  }
}

test "an accent makes a difference to any letter, unless it's the dot of an i" {
  for letter in "aeiıIİsz".chars {
    for code in 0x300..=0x33f {
      accent = Char.of(u32(code)) else panic("that's a character")
      is_dot_of_i = "iıIİ".contains("{letter}") and code == 0x307
      expect (key(["{letter}{accent}"]) == key(["{letter}"])) == is_dot_of_i
    }
  }
}

test "no invisible character disguises an item, or makes one" {
  blank_symbols = "\u{2800}\u{fffc}\u{1d159}"  // These count as printable, but show nothing.
  plain = key(["Fish tacos"])
  for code in 0..=0x10ffff {
    c = Char.of(u32(code)) else continue
    if unicode.category(c) is :unassigned | :private_use { continue }  // They show as boxes.
    if unicode.is_printable(c)
        and not unicode.is_default_ignorable(c)
        and not blank_symbols.contains("{c}") {
      continue
    }

    expect key(["{c}Fish {c}tacos{c}"]) == plain and key(["Fish tacos", "{c}"]) == plain
    expect Item.of("{c}") is none
  }
}

test "each full-width character is the same as its plain one, and no other" {
  for plain in "!019?ABZabz~".chars {
    for code in 0x21..=0x7e {
      wide = Char.of(u32(code + 0xfee0)) else panic("that's a character")
      is_same = Char(u8(code)).lower_ascii() == plain.lower_ascii()
      expect (key(["Pie {wide}"]) == key(["Pie {plain}"])) == is_same
    }
  }
}

test "order and repeats make no difference" (first: List<Text>, second: List<Text>) {
  expect key(first + second) == key(second + first + second)
}
