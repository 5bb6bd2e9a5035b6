// Why a packed name can stand in for its text.

part of name

// Whether code could hold this text. A proof's texts can be any bytes, and of any size, so a lemma
// that hands one to code should require this. Without that, it may be proved in this project and
// still fail in a program that imports the package.
pub spec fn is_real(text: Str) -> Bool { text.size <= Size.max_items() and is_utf8(text) }

proof fn spells_its_text(text: Str) {
  require is_real(text)
  claim Name(text).is_valid() == fits(text)
  claim if fits(text) { Name(text).spelling() == text }

  if fits(text) { spells_what_it_packs(Name(text), text) }
}

pub proof fn names_spell_their_texts() {
  claim not too_long.is_valid()
  claim every text: Text {
    if fits(text) {
      Name(text).is_valid() and Name(text).spelling() == text
    } else {
      Name(text) == too_long
    }
  } by {
    spells_its_text(text)
  }
}

pub proof fn packs_its_spelling(name: Name) {
  require name.is_valid()
  claim fits(name.spelling()) and Name(name.spelling()) == name
}

proof fn stand_ins_are_not_packed() {
  claim every name: Name { not (name.is_valid() and name.low == 0 and name.high != 0) } by {
    if name.is_valid() and name.low == 0 { has_no_padding(name.spelling().bytes) }
  }
}

proof fn spells_what_it_packs(name: Name, text: Str) {
  require name.packs(text)
  claim name.spelling() == text

  has_no_padding(text.bytes)
}

proof fn has_no_padding(bytes: [u8]) {
  require is_utf8(bytes)
  decreases bytes.size
  claim every byte in bytes { byte != 255 }

  if bytes.size > 0 { has_no_padding(bytes[utf8_width(bytes[0])..]) }
}
