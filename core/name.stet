// A short name, packed into two words so that it can be hashed, compared and kept without a Text.

part proofs/name

pub const max_size = 16
const golden_ratio: u64 = 0x9e37_79b9_7f4a_7c15

// The bytes are inverted and then padded with zeros. UTF-8 has no byte 0xff, so the padding can't
// be taken for part of a name.
pub type Name { low: u64, high: u64 }

// Stands for any text that's too long to pack. No other packs to this, since it starts with
// padding.
pub const too_long = Name { low: 0, high: 1 }

pub inline fn Name.new(text: Str) -> Name {
  claim if fits(text) { result.packs(text) } else { result == too_long }

  bytes = text.bytes
  if 8 < bytes.size <= max_size {
    last = bytes.load_le64(bytes.size - 8)
    return Name { low: ~bytes.load_le64(0), high: ~last >> ((-8 * bytes.size) & 63) }
  }

  if bytes.size > max_size { return too_long }
  if bytes.size == 0 { return Name { low: 0, high: 0 } }
  Name { low: bytes.load_le64_padded() ^ (u64.max_value() >> (64 - 8 * bytes.size)), high: 0 }
}

pub inline fn fits(text: Str) -> Bool { text.size <= max_size }

// This is the same in every run, so anyone can choose names that collide. A table that uses it has
// to limit its search, and leave the names that don't fit to a Map.
pub inline fn Name.hash(self) -> u64 {
  both = (@low *% golden_ratio) ^ @high
  (both *% golden_ratio) ^ both.mul_high(golden_ratio)
}

// Keys are in the same order as the texts' bytes.
pub inline fn Name.sort_key(self) -> (u64, u64) { (sortable(@low), sortable(@high)) }

// Makes each byte one more than it was in the text, which wraps the padding around to 0, and puts
// the first byte highest.
inline fn sortable(word: u64) -> u64 {
  ones: u64 = 0x0101_0101_0101_0101
  (((~word & (0x7f * ones)) + ones) ^ (~word & (0x80 * ones))).swap_bytes()
}

pub fn Name.text(self) -> Text {
  proved require @is_valid()
  claim result == @spelling()

  var bytes = [u8(0); max_size]
  bytes.store_le64(0, ~@low)
  bytes.store_le64(8, ~@high)
  size = (@low.bit_width() + 7) / 8 + (@high.bit_width() + 7) / 8
  prove size == @spelling().size
  prove every k in 0..16 { bytes[k] == 255 - @byte(k) }
  prove bytes[..size] == @spelling()
  bytes[..size].utf8() else never
}

// Keeps texts that aren't packed, and gives each a Name to stand for it. Those start with padding
// too.
pub type Spellings { texts: List<Text> = [] }

pub fn Spellings.new() -> Spellings { Spellings {} }

pub fn Spellings.add(edit self, text: Str) -> Name {
  claim @knows(result) and not (old self).knows(result) and @text_of(result) == text
  claim not result.is_valid()
  claim every name: Name {
    if (old self).knows(name) { @knows(name) and @text_of(name) == (old self).text_of(name) }
  }

  proof stand_ins_are_not_packed()
  @texts.push(text)
  Name { low: 0, high: u64(@texts.size) }
}

pub fn Spellings.is_empty(self) -> Bool { @texts.is_empty() }

// Returns the text of any Name. One that's kept here is moved out, so it can only be taken once.
pub inline fn Spellings.take_text(edit self, name: Name) -> Text {
  proved require @knows(name)
  claim result == (old self).text_of(name)
  claim every other: Name {
    @knows(other) == (old self).knows(other)
      and ((other == name and not name.is_valid()) or @text_of(other) == (old self).text_of(other))
  }

  proof stand_ins_are_not_packed()
  if name.low == 0 and name.high != 0 {
    replace(edit @texts[Int(name.high) - 1], "")
  } else {
    name.text()
  }
}

pub spec fn Spellings.knows(self, name: Name) -> Bool {
  name.is_valid() or (name.low == 0 and 1 <= name.high <= @texts.size)
}

pub spec fn Spellings.text_of(self, name: Name) -> Text {
  if name.is_valid() { name.spelling() } else if @knows(name) { @texts[name.high - 1] } else { "" }
}

spec fn Name.byte(self, k: Int) -> u8 {
  require 0 <= k < max_size

  if k < 8 { u8.wrap(@low >> (8 * k)) } else { u8.wrap(@high >> (8 * (k - 8))) }
}

spec fn Name.packs(self, text: Str) -> Bool {
  text.size <= max_size and every k in 0..max_size {
    @byte(k) == if k < text.size { 255 - text[k] } else { 0 }
  }
}

// The text that a name was packed from.
pub spec fn Name.spelling(self) -> Text {
  opaque
  bytes = range_list(0, max_size).map(k => u8(255 - @byte(k)))
  bytes[..bytes.find_where(byte => byte == 255) else max_size].utf8() else ""
}

// Whether this was packed from a text, and doesn't just stand for one.
pub spec fn Name.is_valid(self) -> Bool {
  opaque
  @packs(@spelling())
}
