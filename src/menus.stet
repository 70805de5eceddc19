// What a menu is, and when two are identical.
import codec
import sha256
import unicode

pub type Item = Text
  where it.char_count() <= 100 and not item_key(it).is_empty(),
    "must have 1 to 100 characters, and can't be blank"

pub type Menu = List<Item> where 1 <= it.size <= 100, "must have 1 to 100 items"

// Two menus are identical if their keys are equal, which is when they name the same items. Order,
// repeats, case, spacing and invisible characters make no difference.
//
// A key is stored with each menu, so that a draw needn't read the menus. To compare them another
// way, work out the stored keys again. Past draws have their own copies, which must stay.
pub fn key(menu: [Text]) -> Text { codec.hex(sha256.sha256(plain_items(menu).join("\n"))) }

// None of these has a line break in it.
fn plain_items(menu: [Text]) -> List<Text> {
  var items = menu.map(item => item_key(item))
  items.sort()
  items.dedup()
  items
}

fn item_key(item: Str) -> Text {
  var visible = ""
  for c in item.chars {
    if not unicode.is_default_ignorable(c) { visible.push_char(c) }
  }

  unicode.name_key(unicode.words(visible).join(" "))
}

expect plain_items(["Tea", " Fish \t TACOS", "tea"]) == ["fish tacos", "tea"]
expect key(["Cr\u{ea}pe"]) == key(["CRE\u{302}PE"])
expect key(["fish\u{a0}ta\u{200b}cos"]) == key(["fish tacos"])
expect key(["tea"]) != key(["tea", "soup"])
expect key(["fish", "tacos"]) != key(["fish\ntacos"])
expect Item.of(" \u{200b}") is none

test "order and repeats make no difference" (first: List<Text>, second: List<Text>) {
  expect key(first + second) == key(second + first + second)
}
