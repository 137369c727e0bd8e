// All that it takes to make a homemade puzzle again, and the part of a link that carries it.
import codec
import crc
import unicode
import ./layout { Layout, code_reads_back }

pub const max_name_length = 40
pub const default_name = "My puzzle"

pub type Name = Text where 1 <= it.char_count() <= max_name_length

// The name that this typing gives, or none if it's too long.
pub fn name_from(typed: Str) -> Name? {
  trimmed = unicode.trim(typed)
  Name.of(if trimmed.is_empty() { default_name } else { trimmed })
}

pub data Recipe { layout: Layout, name: Name }

// What follows a link's `#`. The checksum has a fixed length, so a link that's cut short never
// passes, and it ends in a letter or a digit, which a chat program won't take for punctuation.
pub fn Recipe.fragment(self) -> Text {
  body = "{@layout.code()}.{codec.base64_with(@name, codec.base64_url_safe)}"
  "puzzle={body}.{codec.hex(crc.crc32(0, body).be_bytes())}"
}

pub fn Recipe.read(fragment: Str) -> Recipe? {
  // Whatever is opened is a recipe whose own link is this very one.
  claim if result is some(recipe) { recipe.fragment() == fragment }

  (code, rest) = (try fragment.strip_prefix("puzzle=")).cut('.')
  (spelling, _) = (try rest).cut('.')
  bytes = try codec.from_base64_exact(spelling, codec.base64_url_safe)
  recipe = Recipe { layout: try Layout.read(code), name: try name_from(try bytes.utf8()) }
  if recipe.fragment() == fragment { recipe } else { none }
}

// A link opens exactly the layout and the name that it was made from.
pub proof fn link_reads_back(recipe: Recipe) {
  claim if Recipe.read(recipe.fragment()) is some(opened) { opened == recipe }
  claim if name_from(recipe.name) == recipe.name { Recipe.read(recipe.fragment()) == recipe }

  code_reads_back(recipe.layout)

  // Neither part has a dot, so the link is cut where it was joined.
  (code, spelling) = (recipe.layout.code(), codec.base64_with(recipe.name, codec.base64_url_safe))
  prove not code.has('.') and not spelling.has('.')
}
