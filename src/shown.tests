import ./reads { Read }

// In a picture of a read, # is a byte in a run. Two runs may touch, as in ##%%.
fn read_of(picture: Str, aim: Target?, write: u32 = 0) -> PieceRead {
  var found = List<Chain>(), at = 0
  for same in picture.bytes.chunks_by(byte => byte) {
    if same[0] != '.' {
      found.push(Chain { first: at, last: at + same.size - 1, bytes: 2, bits: 2 })
    }

    at += same.size
  }

  PieceRead { read: Read { test: 0, write, number: 0, aim }, runs: found }
}

fn shown_in(pictures: [Text], memory_size: Size) -> List<Int> {
  bytes_from_each(
    pictures.map(picture => read_of(picture, Target.whole(memory_size))),
    0,
    memory_size,
  )
}

test "a byte is left out only if every read from there on hides it" {
  expect shown_in([], 8) == []
  expect shown_in(["########"], 8) == [0]
  expect shown_in(["........", "########"], 8) == [8, 0]
  expect shown_in(["########", "........"], 8) == [8, 8]
  expect shown_in(["####....", "....####"], 8) == [8, 4]
  expect shown_in(["######..", "##..####", ".###.##."], 8) == [6, 5, 3]
}

test "only reads that are under beam, and under the same write, count for each other" {
  (clear, half, whole) = ("........", "####....", Target.whole(8))
  reads = [
    read_of(clear, aim: none),
    read_of(half, whole),
    read_of(half, whole, write: 1),
    read_of(clear, whole, write: 1),
  ]
  expect bytes_from_each(reads, 0, 8) == [0, 4, 8, 8]
}

type Byte = shown | hidden | hidden_by_another_run

type Address = Int where 0 <= it < 12

test "the bytes shown agree with looking at each byte, in pieces of any size" (
  reads: List<[Byte; 12]>,
  a: Address,
  b: Address,
) {
  (first, last) = each((0, 11), (min(a, b), max(a, b)))
  found = reads.map(bytes => read_of(bytes.map(byte => ".#%"[Int(byte)..][..1]).join(""), Target {
    first,
    last,
  }))

  size = each(1, 5, 12, 1000)
  by_piece =
    List.filled_by(12.ceil_div(size), n => bytes_from_each(found, n * size, (n + 1) * size))
  expect List.filled_by(reads.size, i => by_piece.sum(counts => counts[i]))
    == List.filled_by(reads.size, from => {
      List
        .filled_by(12, at => reads[from..].any(bytes => bytes[at] is :shown))[first..last + 1]
        .count(seen => seen)
    })
}
