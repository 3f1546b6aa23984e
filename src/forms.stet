// A hash table from each damaged form of each tag to its sample.
//
// A form is stored at its own length, without whatever follows it, and a read is looked up by each
// of its prefixes that could be one. Padding the forms to one length would take many times the
// room.
import ./packed { Packed, neighbor_count, pack_known_prefix }
import ./rules { Edits, Length, max_length }
import ./tag_set { TagSet }

// The most forms to make in one round of edits. It keeps the table to 400 MB, or 600 MB while it
// grows.
pub const default_budget = 1 << 24

const empty: u64 = 0

// It has every form with up to `depth` edits. That's no more than the set promises, so no two tags
// share a form, and no tag's form begins with another's.
pub type Forms { length: Length, pub readonly depth: Edits, slots: Slots }

// Goes as deep as the set promises, unless the forms would be too many, or too long to pack.
pub fn Forms.new(set: TagSet, budget: Int) -> Forms {
  length = set.rules.length
  var slots = Slots.new(4), depth = 0
  for sample, tag in set.tags { slots.add(pack_known_prefix(tag).bits, u32(sample)) }

  while depth < set.rules.edits
      and length + depth < max_length
      and slots.size * (1 + neighbor_count(length + depth)) <= budget {
    slots = slots.with_one_more_edit()
    depth += 1
  }

  Forms { length, depth, slots }
}

// Returns the sample of a form that these letters begin with.
pub inline fn Forms.find(self, letters: Packed) -> u32? {
  // Most reads have an intact tag, so the likeliest lengths go first.
  if @find_prefix(letters, @length) is some(sample) { return sample }
  for slip in 1..=@depth {
    if @find_prefix(letters, @length - slip) is some(sample) { return sample }
    if @find_prefix(letters, @length + slip) is some(sample) { return sample }
  }

  none
}

inline fn Forms.find_prefix(self, letters: Packed, size: Int) -> u32? {
  if 0 <= size <= letters.size() { @slots.get(letters.prefix(size).bits) } else { none }
}

// Open addressing over 2^bits slots, of which at least half are empty.
type Slots { bits: Int, size: Size = 0, keys: List<u64>, samples: List<u32> }

fn Slots.new(bits: Int) -> Slots {
  Slots { bits, keys: List.filled(1 << bits, empty), samples: List.filled(1 << bits, u32(0)) }
}

inline fn Slots.get(self, key: u64) -> u32? {
  slot = @slot_for(key)
  if @keys[slot] == key { @samples[slot] } else { none }
}

fn Slots.add(edit self, key: u64, sample: u32) {
  if @get(key) is some(owner) {
    if owner != sample { panic("two tags of one set share a damaged form") }
    return
  }

  if 2 * @size == @keys.size { @grow() }
  @put_new(key, sample)
}

fn Slots.put_new(edit self, key: u64, sample: u32) {
  slot = @slot_for(key)
  @keys[slot] = key
  @samples[slot] = sample
  @size += 1
}

fn Slots.grow(edit self) {
  var larger = Slots.new(@bits + 1)
  for slot, key in @keys {
    if key != empty { larger.put_new(key, @samples[slot]) }
  }

  self = larger
}

fn Slots.with_one_more_edit(self) -> Slots {
  var deeper = copy self
  for slot, key in @keys {
    if key == empty { continue }
    Packed { bits: key }.each_neighbor(form => deeper.add(form.bits, @samples[slot]))
  }

  deeper
}

// Returns the slot that holds the key, or else the empty one where it belongs.
inline fn Slots.slot_for(self, key: u64) -> Int {
  // The factor is 2^64 over the golden ratio.
  var slot = Int((key *% 0x9e37_79b9_7f4a_7c15) >> (64 - @bits))
  while @keys[slot] != key and @keys[slot] != empty { slot = (slot + 1) & (@keys.size - 1) }
  slot
}
