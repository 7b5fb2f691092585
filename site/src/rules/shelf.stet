// The tariffs that someone has saved. Names that differ only in case, spacing or invisible
// characters count as one.
import json { Json }
import unicode
import ./examples { Named }

pub type Shelf { pub readonly saved: List<Named> }
pub Shelf is Json

// What the page calls the tariff on the clock until it's saved.
pub const unsaved_label = "Unsaved tariff"

pub type NameUse = free | blank | reserved | example | already_saved

pub fn Shelf.new() -> Shelf { Shelf { saved: [] } }

pub fn Shelf.use_of(self, name: Str) -> NameUse {
  if key_of(name).is_empty() { return :blank }
  if key_of(name) == key_of(unsaved_label) { return :reserved }
  if examples.all.any(example => is_called(example, name)) { return :example }
  if @saved.any(named => is_called(named, name)) { :already_saved } else { :free }
}

// A tariff of the same name is replaced.
pub fn Shelf.put(edit self, take named: Named) {
  claim @saved.has(old named)
  claim every other in old @saved { is_called(other, old named.name) or @saved.has(other) }

  // Whichever names count as the same, saving never costs more than one tariff.
  claim every first, one in old @saved {
    every second, other in old @saved { first == second or @saved.has(one) or @saved.has(other) }
  }

  // An earlier version may have saved two spellings of one name.
  exact = @saved.find_where(other => other.name == named.name)
  match exact else @saved.find_where(other => is_called(other, named.name)) {
    some(place) => @saved[place] = named
    none => @saved.push(named)
  }
}

// This takes a name just as it was saved.
pub fn Shelf.remove(edit self, name: Str) {
  claim @saved == (old @saved).filter(other => other.name != name)

  @saved.retain(named => named.name != name)
}

fn is_called(named: Named, name: Str) -> Bool { key_of(named.name) == key_of(name) }

// A pasted name may have invisible characters. They stay in the name, since emoji need some.
fn key_of(name: Str) -> Text {
  var visible = ""
  for char in name.chars {
    if not unicode.is_default_ignorable(char) { visible.push_char(char) }
  }

  unicode.name_key(tidy(visible))
}

// A page shows several spaces as one, so two names that differed by those would look the same.
pub fn tidy(name: Str) -> Text { unicode.words(name).join(" ") }
