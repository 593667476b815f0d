// Holds long lists of wrong bits, in about three bytes each.
import leb128
import ./layout { max_width }

// A Bit, or a cell's key.
pub type Place = Int where 0 <= it < 1 << max_width

// `cluster_size` is 0, except in the first member of a cluster.
pub data Entry { place: Place, value: Bool, sightings: u32, cluster_size: u32 = 0 }

// Each block can be unpacked by itself. An entry begins with a number that has its distance from
// the entry before, its value and two flags. The flags say whether its sightings follow, which are
// otherwise the same as before, and whether its cluster's size does.
pub type Packed {
  pub readonly blocks: List<List<u8>> = [],
  pub readonly size: Size = 0,
  latest_place: Place = 0,
  latest_sightings: u32 = 0,
}

const block_bytes = 4096
const max_entry_bytes = 24

pub fn Packed.new() -> Packed { Packed {} }

pub inline fn Packed.push(edit self, entry: Entry) {
  if @size == 0 or @blocks[@blocks.size - 1].size > block_bytes - max_entry_bytes {
    @blocks.push([])
    (@latest_place, @latest_sightings) = (0, 0)
  }

  edit block = @blocks[@blocks.size - 1]
  has_sightings = entry.sightings != @latest_sightings
  has_size = entry.cluster_size != 0
  flags = (u64(entry.value) << 2) | (u64(has_sightings) << 1) | u64(has_size)
  put_number(edit block, (leb128.zigzag(entry.place - @latest_place) << 3) | flags)
  if has_sightings { put_number(edit block, entry.sightings) }
  if has_size { put_number(edit block, entry.cluster_size) }
  (@latest_place, @latest_sightings) = (entry.place, entry.sightings)
  @size += 1
}

// Calls `visit` for each entry of one of a list's blocks, in order.
pub inline fn unpack(block: [u8], visit: fn(Entry)) {
  var at: Size = 0, place: Place = 0, sightings: u32 = 0
  while at < block.size {
    head = next_number(block, edit at)
    place += leb128.from_zigzag(head >> 3)
    if (head & 2) != 0 { sightings = u32(next_number(block, edit at)) }
    cluster_size: u32 = if (head & 1) != 0 { u32(next_number(block, edit at)) } else { 0 }
    visit(Entry { place, value: (head & 4) != 0, sightings, cluster_size })
  }
}

// A number's lowest three bits count its bytes after the first, so its length takes no branch.
inline fn put_number(edit block: List<u8>, n: u64) {
  more = (n.bit_width() + 2) / 8
  end = block.size + 1 + more
  block.put_le64((n << 3) | u64(more))
  block.truncate(end)
}

inline fn next_number(block: [u8], edit at: Size) -> u64 {
  word = block.le64(at) else block[at..].load_le64_padded()
  more = Int(word & 7)
  at += 1 + more
  (word & (u64.max_value() >> (56 - 8 * more))) >> 3
}
