// The format of a block, and why its numbers read back.
part of packed

// The bytes of some entries, after one that had this place and these sightings.
spec fn encoding(entries: [Entry], place: Place, sightings: u32) -> [u8] {
  entry = entries.first() else return []
  entry_bytes(entry, place, sightings) + encoding(entries[1..], entry.place, entry.sightings)
}

spec fn entry_bytes(entry: Entry, place: Place, sightings: u32) -> [u8] {
  number_bytes(head_of(entry, place, sightings))
    + (if entry.sightings != sightings { number_bytes(entry.sightings) } else { [] })
    + (if entry.cluster_size != 0 { number_bytes(entry.cluster_size) } else { [] })
}

spec fn number_size(n: u64) -> Int { min((n.bit_width() + 2) / 8, 7) + 1 }

spec fn number_word(n: u64) -> u64 { (n <<% 3) | u64(number_size(n) - 1) }

spec fn byte_of(word: u64, k: Int) -> u8 {
  if 0 <= k < 8 { u8.wrap(word >> (8 * k)) } else { 0 }
}

spec fn number_bytes(n: u64) -> [u8] {
  claim result.size == number_size(n)

  range_list(0, number_size(n)).map(k => byte_of(number_word(n), k))
}

spec fn has_number(bytes: [u8], at: Int, n: u64) -> Bool {
  n < number_limit
    and 0 <= at <= bytes.size - number_size(n)
    and bytes[at..at + number_size(n)] == number_bytes(n)
}

proof fn encodes_one_more(entries: [Entry], entry: Entry, place: Place, sightings: u32) {
  claim encoding(entries + [entry], place, sightings)
    == encoding(entries, place, sightings) + entry_bytes(
      entry,
      entries.last()?.place else place,
      entries.last()?.sightings else sightings,
    )

  if entries.first() is some(first) {
    encodes_one_more(entries[1..], entry, first.place, first.sightings)
  }
}

proof fn begins_with_entry(bytes: [u8], at: Int, entries: [Entry], place: Place, sightings: u32) {
  require 0 <= at < bytes.size, entries.size > 0, bytes[at..] == encoding(entries, place, sightings)

  spec entry = entries[0]
  spec head = head_of(entry, place, sightings)
  spec second = at + number_size(head)
  spec third = second + if entry.sightings != sightings { number_size(entry.sightings) } else { 0 }
  spec end = third + if entry.cluster_size != 0 { number_size(entry.cluster_size) } else { 0 }
  claim has_number(bytes, at, head)
  claim if entry.sightings != sightings { has_number(bytes, second, entry.sightings) }
  claim if entry.cluster_size != 0 { has_number(bytes, third, entry.cluster_size) }
  claim end <= bytes.size and bytes[end..] == encoding(entries[1..], entry.place, entry.sightings)
}

proof fn word_has_number(bytes: [u8], at: Int, word: u64, n: u64) {
  require has_number(bytes, at, n)
  require every k in 0..8 {
    if at + k < bytes.size { byte_of(word, k) == bytes[at + k] }
  }

  claim Int(word & 7) == number_size(n) - 1
  claim (word & (u64.max_value() >> (56 - 8 * Int(word & 7)))) >> 3 == n

  same_low_bytes(word, number_word(n), number_size(n))
  spec mask = u64.max_value() >> (64 - 8 * number_size(n))
  prove (number_word(n) & mask) >> 3 == n by bits
}

proof fn same_low_bytes(a: u64, b: u64, size: Int) {
  require 1 <= size <= 8,
    every k in 0..8 {
      if k < size { byte_of(a, k) == byte_of(b, k) }
    }

  claim (a & (u64.max_value() >> (64 - 8 * size)))
    == (b & (u64.max_value() >> (64 - 8 * size))) by bits
}
