// Matches the names of stages and ports. Only what can be seen of a name counts.
import unicode
import ./tree { Tree }

pub fn can_be_seen(name: Str) -> Bool { not visible(name).is_empty() }

pub type NameSet { visible_names: Set<Text> }

pub fn NameSet.new() -> NameSet { NameSet { visible_names: Set() } }

// Returns false if the set already has that name.
pub fn NameSet.add(edit self, name: Str) -> Bool { @visible_names.add(visible(name)) }

// Finds a port's position by its name.
pub type PortNames { positions: Map<Text, Size> }

pub fn PortNames.of(tree: Tree) -> PortNames {
  var positions = Map<Text, Size>()
  for at, part in tree.ports { positions[visible(part.name)] = at }
  PortNames { positions }
}

pub fn PortNames.find(self, name: Str) -> Size? { @positions.get(visible(name)) }

// What a reader can make out of a name.
fn visible(name: Str) -> Text {
  var kept = ""
  for c in name.chars {
    if is_visible(c) { kept.push_char(c) }
  }

  unicode.nfc(kept)
}

// Unicode calls the blank braille cell a symbol. A table prints U+FFFD for any control character.
fn is_visible(c: Char) -> Bool {
  unicode.is_printable(c)
    and not unicode.is_default_ignorable(c)
    and c is not '\u{2800}' | '\u{fffd}'
}
