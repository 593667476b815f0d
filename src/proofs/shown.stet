// What a list of stretches says of each address, and why their sizes add up to the bytes shown.
part of shown

spec fn Stretch.has(self, address: Int) -> Bool { @start <= address < @end }

spec fn end_of(stretches: [Stretch], start: Int) -> Int { stretches.last()?.end else start }

spec fn covers(stretches: [Stretch], start: Int, end: Int) -> Bool {
  end_of(stretches, start) == end and every i, stretch in stretches {
    start <= stretch.start < stretch.end <= end
      and stretch.start == if i == 0 { start } else { stretches[i - 1].end }
  }
}

// Of the reads from `first` up to `end`, `last` is the last that shows the address.
spec fn is_last(last: Int, address: Int, reads: [PieceRead], first: Int, end: Int) -> Bool {
  (last == -1
      or (first <= last < end
        and reads.get(last) is some(read)
        and not is_in_run(read.runs, address)))
    and every i, read in reads {
      if first <= i < end and i > last { is_in_run(read.runs, address) }
    }
}

spec fn Stretch.is_right(self, reads: [PieceRead], first: Int, end: Int) -> Bool {
  every address in @start..@end { is_last(@last, address, reads, first, end) }
}

spec fn follow_runs(stretches: [Stretch], runs: [Chain], read: Int) -> Bool {
  every stretch in stretches {
    every address in stretch.start..stretch.end {
      stretch.last == if is_in_run(runs, address) { -1 } else { read }
    }
  }
}

spec fn is_later_of(last: Int, address: Int, a: [Stretch], b: [Stretch]) -> Bool {
  any one in a {
    any other in b {
      one.has(address) and other.has(address) and last == max(one.last, other.last)
    }
  }
}

spec fn are_later_of(stretches: [Stretch], a: [Stretch], b: [Stretch]) -> Bool {
  every stretch in stretches {
    every address in stretch.start..stretch.end { is_later_of(stretch.last, address, a, b) }
  }
}

proof fn counts_stretch(reads: [PieceRead], first: Int, start: Int, stretch: Stretch, end: Int) {
  require 0 <= first,
    start <= stretch.start <= end <= stretch.end,
    stretch.is_right(reads, 0, reads.size)
  claim count_shown(reads, first, start, end)
    == count_shown(reads, first, start, stretch.start)
      + if stretch.last >= first { end - stretch.start } else { 0 }
  decreases end - stretch.start

  if stretch.start < end { counts_stretch(reads, first, start, stretch, end - 1) }
}
