import ./events { Hits }
import ./runs { Chain }
import ./shown { View }

// Measures a test of a memory of 10 bytes, whose plan has these lines after its first write.
fn measured(lines: Str, take reads: List<Events>) -> Beam {
  planned = plan.parse("test t\nwrite 00\n{lines}", 10)[0]
  aims = planned.aims(10)
  var views = List<View>()
  for w, write in planned.writes {
    for _ in write.dumps {
      views.push(View {
        write: u32(w),
        fill: 0,
        aim: aims[views.size],
        runs: reads[views.size].runs,
      })
    }
  }

  for i, bytes in shown.bytes_from_each(views, 0, 10) { reads[i].shown_bytes = bytes }
  measure(planned, Findings { reads }) else panic("it has fluence")
}

fn singles(count: Int) -> Events { Events { hits: Hits { singles: count, bits: count } } }

fn hiding(first: Int, last: Int) -> Events {
  Events { runs: [Chain { first, last, bytes: 2, bits: 2 }] }
}

test "a test with no fluence line has no beam" {
  expect measure(plan.parse("test t\nwrite 00\nread a", 10)[0], Findings { reads: [singles(1)] })
    is none
}

test "a read is under beam from its write's first fluence until the next write" {
  reads: List<Events> = [singles(1), singles(10), singles(100), singles(1000)]
  beam = measured("read a\nfluence 2\nread b\nread c\nfluence 3\nwrite 00\nread d", reads)
  expect (beam.fluence, beam.exposure, beam.singles, beam.pairs) == (5.0, 160.0, 110, 4995.0)
}

test "each fluence counts the bits that some later read shows" {
  beam = measured("fluence 100\nread a\nfluence 1\nread b", [hiding(0, 5), hiding(4, 8)])
  expect beam.exposure == 100.0 * 64.0 + 40.0
}

test "runs come off the exposure only so far as they lie in the target" {
  lines = "fluence 100\nread a\nfluence 1\nread b\ntarget 0x2 0x6"
  expect measured(lines, [hiding(0, 5), hiding(4, 8)]).exposure == 100.0 * 24.0 + 16.0
  expect measured(lines, [hiding(0, 1), hiding(7, 9)]).exposure == 101.0 * 40.0
}

type Address = Int where 0 <= it < 10

// Sums of these fluences are exact.
test "the exposure is never more than the fluence times the target's bits" (
  steps: List<(u16, Address, Address)>,
  a: Address,
  b: Address,
) {
  var lines = "target 0x{min(a, b)} 0x{max(a, b)}\nread first\nfluence 1"
  var reads: List<Events> = [singles(0)]
  for i, (fluence, one, other) in steps {
    lines.add("\nfluence {fluence}.5\nread {i}")
    reads.push(if one < other { hiding(one, other) } else { singles(0) })
  }

  beam = measured(lines, reads)
  expect beam.exposure <= beam.fluence * F64(8 * ((a - b).abs() + 1))
}

test "there's no cross-section if no read shows what the beam did" {
  beam = measured("fluence 1\nread a\nfluence 1\nwrite 00\nread b", [hiding(0, 9), singles(1)])
  expect beam.count(each(Kind.all)) == 0 and beam.cross_section(each(Kind.all)) is none
}

test "a cross-section lies between its limits, at the least exposure and the most" (count: u32) {
  beam = Beam { exposure: each(0.008, 3.0, 1e20 * 2.0.powi(80)), singles: count }
  some(CrossSection { value, limits: some(limits) }) =
    beam.cross_section(:single) else panic("it has both")
  expect 0.0 <= limits.low <= value < limits.high and limits.high.is_finite()
}

test "no more than every pair is neighbors by chance, at any reach" {
  beam = measured("fluence 1\nread a", [singles(4_000_000_000)])
  expect beam.chance_pairs(0, Target.whole(10)) == 0.0
  expect beam.chance_pairs(1, Target.whole(10)).is_near(8e18 * 8.0 / 79.0, 1e10)
  expect beam.chance_pairs(each(4, 1 << 56), Target.whole(10)).is_near(8e18, 1e10)
}

test "a read with no flips gives no pairs, and not a negative zero" {
  expect measured("fluence 1\nread a", [singles(0)]).chance_pairs(1, Target.whole(10)).bits() == 0
}
