import ./helpers { Placing, layout_of, full_with_par, random_layout }
import ./layout { Paper }

test name_from {
  ""                      => some("My puzzle")
  " \t\u{a0}\u{3000}"     => some("My puzzle")
  "\u{2003} Two  gaps \n" => some("Two  gaps")
  "<b>Zoë</b> & 🐞 #1?"   => some("<b>Zoë</b> & 🐞 #1?")
}

test "a name's limit counts characters, after trimming" {
  expect name_from(" {"🐞".repeat(40)} ") == "🐞".repeat(40)
  expect name_from("a".repeat(41)) is none
}

test "a link gives back its layout and its name" (paper: Paper, seed: u32, typed: Text) {
  recipe = Recipe { layout: random_layout(paper, seed), name: name_from(typed) else "Too long" }
  expect Recipe.read(recipe.fragment()) == recipe
}

// This link was made in Python, from the description of the format.
test "links that have been sent go on opening" {
  layout = layout_of(:three, [Placing { ladybug: :plum, on: 9, leaves: "F2 B1" }])
  expect Recipe.read("puzzle=AAAAAAkABAQAAAAAAAAAAAAAAAAAAAA.Wm_Dqw.a5b94207")
    == Recipe { layout, name: "Zoë" }
}

test "a link is refused if it's cut anywhere, or has any character lost, added or changed" {
  set_time_limit(120s)
  link = Recipe { layout: layout_of(:fan, full_with_par), name: "Zoë 🐞" }.fragment()
  expect Recipe.read(link) is not none
  for at in 0..link.size {
    (before, after) = (link[..at], link[at + 1..])
    expect Recipe.read(before) is none and Recipe.read("{before}{after}") is none
    for byte in u8('!')..=u8('~') {
      expect Recipe.read("{link[..at + 1]}{Char(byte)}{after}") is none
      expect (Recipe.read("{before}{Char(byte)}{after}") is none) == (byte != link[at])
    }
  }
}

// A link with a true checksum, as someone who knew the format could write.
fn forged(head: [u8], owners: [u8], name: [u8], panels: Int = 18) -> Text {
  bytes = concat([head, owners, List.filled(panels - owners.size, u8(0))])
  body = "{codec.base64_url(bytes)}.{codec.base64_url(name)}"
  "puzzle={body}.{crc.crc32(0, body).hex(8)}"
}

test "a link that breaks one of the workshop's limits is refused, even with a true checksum" {
  expect Recipe.read(forged([0, 9, 0, 0, 0], [1, 1, 1, 1, 1], "a".repeat(40))) is not none
  for link in [
    forged([0, 9, 0, 0, 0], [1, 1, 1, 1, 1, 1], "Six leaves"),
    forged([0, 9, 0, 0, 0], [2], "A leaf with no ladybug"),
    forged([0, 9, 0, 0, 0], [5], "A fifth ladybug"),
    forged([0, 10, 0, 0, 0], [], "Off the strip"),
    forged([0, 9, 0, 0, 0], [], "Too many panels", panels: 19),
    forged([0, 9, 0, 0, 0], [], "Too few panels", panels: 17),
    forged([6, 9, 0, 0, 0], [], "A seventh paper"),
    forged([0, 9], [], "Too few seats", panels: 0),
    forged([0, 9, 0, 0, 0], [], "a".repeat(41)),
    forged([0, 9, 0, 0, 0], [], ""),
    forged([0, 9, 0, 0, 0], [], " Untrimmed"),
    forged([0, 9, 0, 0, 0], [], [0xff]),
  ] {
    expect Recipe.read(link) is none
  }
}
