// Numbers names in the order that they first appear.

const slot_bits = 11

// Short names are first looked for in a small cache, by a key that's quicker to hash and compare.
pub type Names { numbers: Map<List<u8>, u32> = Map(), slots: List<Slot> }

data Slot { key: u64 = 0, number: u32 = 0 }

pub fn Names.new() -> Names { Names { slots: List.filled(1 << slot_bits, Slot {}) } }

pub fn Names.count(self) -> Size { @numbers.size }
pub fn Names.has(self, name: [u8]) -> Bool { @numbers.has(name) }

// The names, in the order of their numbers.
pub fn Names.list(self) -> List<List<u8>> { @numbers.keys() }

pub fn Names.number(edit self, name: [u8]) -> u32 {
  next = u32(@numbers.size)
  number = @numbers.get_or_insert(name, next)
  if name.size < 8 {
    key = key_of(name.load_le64_padded(), name.size)
    at = slot_of(key)
    if @slots[at].key != key {
      @slots[at ^ 1] = @slots[at]
      @slots[at] = Slot { key, number }
    }
  }

  number
}

// Returns a name's number if it's in the cache. `bytes` has the name's bytes and any that follow
// it, with the first at the low end.
pub inline fn Names.cached_number(self, bytes: u64, size: Size) -> u32? {
  if size >= 8 { return none }

  key = key_of(bytes, size)
  at = slot_of(key)
  if @slots[at].key == key { return @slots[at].number }
  if @slots[at ^ 1].key == key { @slots[at ^ 1].number } else { none }
}

// A bit just past the name's end tells it from a longer one that ends in zeros.
inline fn key_of(bytes: u64, size: Size) -> u64 {
  require size < 8

  end = u64(1) << (8 * size)
  (bytes & (end - 1)) | end
}

inline fn slot_of(key: u64) -> Int { Int((key *% 0x9e37_79b9_7f4a_7c15) >> (64 - slot_bits)) }

test "the cache never has a wrong number" (drawn: List<List<u8>>) {
  var names = Names.new(), seen = List<List<u8>>()
  for name in drawn + [[0], [0, 0], [1], [1, 0], [0]] {
    seen.push_unique(name)
    expect Int(names.number(name)) == seen.find(name)
    for number, earlier in seen {
      cached = names.cached_number((earlier + [7; 8]).load_le64(0), earlier.size)
      expect cached is none or cached == u32(number)
    }
  }

  expect names.list() == seen
}
