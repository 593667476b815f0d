// Holds long lists of wrong bits, in about three bytes each.
part proofs/packed

import leb128
import ./layout { max_width }

// A Bit, or a cell's key.
pub type Place = Int where 0 <= it < 1 << max_width

// `cluster_size` is 0, except in the first member of a cluster.
pub data Entry { place: Place, value: Bool, sightings: u32, cluster_size: u32 = 0 }

// Each block can be unpacked by itself.
pub type Block {
  pub readonly bytes: List<u8> = [],
  pub readonly entries: ProofOnly<List<Entry>> = proof_only([]),
  latest_place: Place = 0,
  latest_sightings: u32 = 0,
}
  claim @bytes == encoding(@entries, 0, 0)
  claim @latest_place == (@entries.last()?.place else 0)
  claim @latest_sightings == (@entries.last()?.sightings else 0)

pub type Packed { pub readonly blocks: List<Block> = [], pub readonly size: Size = 0 }
  claim @size == @blocks.sum(block => block.entries.size)

const block_bytes = 4096
const max_entry_bytes = 24

pub fn Packed.new() -> Packed { Packed {} }

pub spec fn Packed.entries(self) -> [Entry] { @blocks.flat_map(block => block.entries) }

pub spec fn Packed.sightings(self) -> Int { @blocks.sum(block => sightings_in(block.entries)) }

pub spec fn sightings_in(entries: [Entry]) -> Int { entries.sum(entry => Int(entry.sightings)) }

pub inline fn Packed.push(edit self, entry: Entry) {
  claim @entries() == old @entries() + [entry]
  claim @sightings() == old @sightings() + entry.sightings

  if @size == 0 or @blocks[@blocks.size - 1].bytes.size > block_bytes - max_entry_bytes {
    @blocks.push(Block {})
  }

  @blocks[@blocks.size - 1].push(entry)
  @size += 1
}

// An entry begins with a number that has its distance from the entry before, its value and two
// flags. The flags say whether its sightings follow, which are otherwise the same as before, and
// whether its cluster's size does.
inline fn head_of(entry: Entry, latest_place: Place, latest_sightings: u32) -> u64 {
  claim result < number_limit and latest_place + leb128.from_zigzag(result >> 3) == entry.place
  claim ((result & 4) != 0) == entry.value
  claim ((result & 2) != 0) == (entry.sightings != latest_sightings)
  claim ((result & 1) != 0) == (entry.cluster_size != 0)

  has_sightings = entry.sightings != latest_sightings
  has_size = entry.cluster_size != 0
  flags = (u64(entry.value) << 2) | (u64(has_sightings) << 1) | u64(has_size)
  (leb128.zigzag(entry.place - latest_place) << 3) | flags
}

inline fn Block.push(edit self, entry: Entry) {
  claim @entries == old @entries + [entry]

  proof encodes_one_more(@entries, entry, 0, 0)
  put_number(edit @bytes, head_of(entry, @latest_place, @latest_sightings))
  if entry.sightings != @latest_sightings { put_number(edit @bytes, entry.sightings) }
  if entry.cluster_size != 0 { put_number(edit @bytes, entry.cluster_size) }
  (@latest_place, @latest_sightings) = (entry.place, entry.sightings)
  @entries = proof_only(@entries + [entry])
}

// Goes through a block's entries, in order.
pub type Unpacker {
  bytes: [u8],
  at: Size = 0,
  place: Place = 0,
  sightings: u32 = 0,
  entries: ProofOnly<List<Entry>>,
}
  claim @at <= @bytes.size and @bytes[@at..] == encoding(@entries, @place, @sightings)

pub spec fn Unpacker.remaining(self) -> [Entry] { @entries }

pub inline fn Block.unpack(self) -> Unpacker {
  claim result.remaining() == @entries

  Unpacker { bytes: @bytes, entries: @entries }
}

pub Unpacker is Iterator {
  inline fn next(edit self) -> Entry? {
    // Each entry comes back as it went in.
    claim match result {
      some(entry) => (old self).remaining() == [entry] + @remaining()
      none => (old self).remaining().is_empty() and @remaining().is_empty()
    }

    if @at >= @bytes.size { return none }
    proof begins_with_entry(@bytes, @at, @entries, @place, @sightings)
    head = next_number(@bytes, edit @at)
    @place += leb128.from_zigzag(head >> 3)
    if (head & 2) != 0 { @sightings = u32(next_number(@bytes, edit @at)) }
    cluster_size: u32 = if (head & 1) != 0 { u32(next_number(@bytes, edit @at)) } else { 0 }
    @entries = proof_only(@entries[1..])
    Entry { place: @place, value: (head & 4) != 0, sightings: @sightings, cluster_size }
  }
}

const number_limit = 1 << 61

// A number's lowest three bits count its bytes after the first, so its length takes no branch.
inline fn put_number(edit block: List<u8>, n: u64) {
  proved require n < number_limit
  claim block == old block + number_bytes(n)

  more = (n.bit_width() + 2) / 8
  end = block.size + 1 + more
  block.put_le64((n << 3) | u64(more))
  block.truncate(end)
}

inline fn next_number(block: [u8], edit at: Size) -> u64 {
  claim every n: u64 {
    if has_number(block, old at, n) { result == n and at == old at + number_size(n) }
  }

  word = block.le64(at) else block[at..].load_le64_padded()

  prove every n: u64 {
    if has_number(block, at, n) {
      Int(word & 7) == number_size(n) - 1
        and (word & (u64.max_value() >> (56 - 8 * Int(word & 7)))) >> 3 == n
    }
  } by {
    word_has_number(block, at, word, n)
  }

  more = Int(word & 7)
  at += 1 + more
  (word & (u64.max_value() >> (56 - 8 * more))) >> 3
}
