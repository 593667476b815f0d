// Where a read stands in the plan. Every later stage takes that from here.
import ./runs { Chain, are_apart }
import ./target { Target }

// The first three count from 0 through the whole plan, and `write` is the latest before the read.
pub data Read {
  test: u32,
  write: u32,
  number: u32,
  // Which of the campaign's fills that write put in the memory.
  fill: Size = 0,
  // Its test's target, if the read is under beam.
  aim: Target? = none,
}

pub spec fn Read.follows(self, earlier: Read) -> Bool {
  @number == earlier.number + 1
    and (@write > earlier.write
      or (@write == earlier.write and @test == earlier.test and @fill == earlier.fill))
}

// A read, and the runs that hide cells from it in one piece of the memory.
pub data PieceRead { read: Read, runs: List<Chain> = [] }

// Reads that are alike can make up for what each other's runs hid.
pub fn PieceRead.is_like(self, other: PieceRead) -> Bool {
  @read.write == other.read.write and @read.aim == other.read.aim
}

pub spec fn have_ordered_runs(reads: [PieceRead]) -> Bool {
  every each in reads { are_apart(each.runs, []) }
}
