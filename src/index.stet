// Finds each bit's latest upset in a list of them.
import ./memory { Bit }
import ./tracker { Upset }

const min_slots = 16

// A hash table with 1 more than the position of each bit's latest upset, and 0 in an empty slot.
// Its size is at least four times the number of upsets. `bits` has each upset's bit.
pub type Index {
  pub readonly slots: List<u32> = List.filled(min_slots, u32(0)),
  pub readonly bits: ProofOnly<List<Bit>> = proof_only([]),
  // The slot for each of those bits.
  homes: ProofOnly<List<Size>> = proof_only([]),
}
  claim @slots.size > 0 and @homes.size == @bits.size
  claim every slot, entry in @slots { entry == 0 or @homes.get(entry - 1) == slot }
  claim every i, home in @homes {
    home < @slots.size and i < @slots[home] <= @bits.size and @bits[@slots[home] - 1] == @bits[i]
  }
  claim every i, home in @homes {
    @bits.get(i) is some(bit) and leads_to(@slots, @bits, bit, home)
  }

// A search for `bit` finds only other bits before it gets to the slot `end`.
spec fn leads_to(slots: [u32], bits: [Bit], bit: Bit, end: Int) -> Bool {
  first = first_slot(bit, Size(min(slots.size, Size.max_items())))
  every slot, entry in slots {
    if is_between(first, slot, end) { bits.get(entry - 1) is some(other) and other != bit }
  }
}

spec fn is_between(first: Int, slot: Int, end: Int) -> Bool {
  if first <= end { first <= slot < end } else { slot >= first or slot < end }
}

pub spec fn Index.is_of(self, upsets: [Upset]) -> Bool {
  @bits.size == upsets.size and @begins(upsets)
}

spec fn Index.begins(self, upsets: [Upset]) -> Bool {
  @bits.size <= upsets.size and every i in 0..@bits.size { @bits[i] == upsets[i].bit }
}

// `entry` is 1 more than the position of the bit's latest upset, or 0 if it has none.
pub spec fn Index.is_entry_for(self, entry: Int, bit: Bit) -> Bool {
  0 <= entry <= @bits.size
    and (entry == 0 or @bits[entry - 1] == bit)
    and every i in entry..@bits.size { @bits[i] != bit }
}

pub spec fn Index.is_slot_for(self, slot: Size, bit: Bit) -> Bool {
  slot < @slots.size and @is_entry_for(@slots[slot], bit) and leads_to(@slots, @bits, bit, slot)
}

pub fn Index.new() -> Index {
  claim result.bits.is_empty()

  Index {}
}

// The slot that has a bit's latest upset, or else the empty one that would.
pub inline fn Index.slot_of(self, bit: Bit, upsets: [Upset]) -> Size {
  proved require @begins(upsets)
  claim @is_slot_for(result, bit)

  var slot = first_slot(bit, @slots.size)
  while @slots[slot] != 0 and upsets[@slots[slot] - 1].bit != bit {
    slot = if slot + 1 == @slots.size { 0 } else { slot + 1 }
  }

  // A search stops at the same slot as every earlier one for its bit did.
  prove every i, home in @homes {
    if @bits[i] == bit { home == slot }
  }

  slot
}

// A position that takes no search. If the upset there is this bit's, it's the latest.
pub inline fn Index.guess(self, bit: Bit) -> Size {
  claim if @bits.get(result) == bit { @is_entry_for(result + 1, bit) }

  max(@slots[first_slot(bit, @slots.size)], 1) - 1
}

// Adds the last of the upsets, in the slot that was found for its bit.
pub inline fn Index.add_last(edit self, slot: Size, upsets: [Upset]) {
  proved require upsets.size == @bits.size + 1, @is_slot_for(slot, upsets[upsets.size - 1].bit)
  claim @bits == old @bits + [upsets[upsets.size - 1].bit]

  @slots[slot] = u32(upsets.size)
  @bits = proof_only(@bits + [upsets[upsets.size - 1].bit])
  @homes = proof_only(@homes + [slot])
}

pub fn Index.make_room(edit self, upsets: [Upset], more: Size) {
  proved require @is_of(upsets)
  claim @is_of(upsets)

  if @slots.size >= 4 * (upsets.size + more) { return }

  @clear(upsets.size + more)
  for at, upset in upsets { @add_last(@slot_of(upset.bit, upsets), upsets[..at + 1]) }
}

// Leaves room for `upset_count` upsets.
pub fn Index.clear(edit self, upset_count: Size) {
  claim @bits.is_empty()

  var size = min_slots
  while size < 4 * upset_count { size *= 2 }
  @slots.clear()
  @slots.grow_to(size, 0)
  (@bits, @homes) = (proof_only([]), proof_only([]))
}

inline fn first_slot(bit: Bit, slot_count: Size) -> Size {
  claim result < max(slot_count, 1)

  Size((u64(bit) *% 0x9e37_79b9_7f4a_7c15).mul_high(u64(slot_count)))
}
