// Carries out a plan. Each core takes a piece of the memory and follows it through every dump, so
// what's known about that piece stays in the core's cache, and files needn't be held whole.
import cores
import ./events { Haul }
import ./files { Image }
import ./fills { Fill, PatternCache }
import ./pattern { Pattern }
import ./pieces { Comparison, Differences, Piece, flipped_in, max_read }
import ./plan { PlannedRead, Source, Test, reads_after, reads_into, reads_of, writes_in }
import ./reads { Read }
import ./runs { RunRule }
import ./scan { max_window, ones_in }
import ./sorter { Sorter }
import ./survey { Survey, missing_from }

// A read of the plan, and the file that it filled.
data Step { read: Read, dump: Image }

// Writes that are alike share a fill.
pub type Campaign { memory_size: Size, fills: List<Fill> = [], steps: List<Step> = [] }
  claim are_in_order(@steps)
  claim every fill in @fills { fill.is_whole() }

spec fn are_in_order(steps: [Step]) -> Bool {
  every i in 1..steps.size { steps[i].read.follows(steps[i - 1].read) }
}

// There's a step for each read, in order, with its dump and the whole pattern that was written
// before it. The write numbers are all that tell the tracker of a rewrite, and the aims are all
// that tell the later stages which reads are under beam.
spec fn carries_out(steps: [Step], fills: [Fill], reads: [PlannedRead], folder: Path) -> Bool {
  steps.size == reads.size and every i, step in steps {
    step.read.number == i
      and step.read.test == reads[i].test
      and step.read.write == reads[i].write
      and (step.read.aim is not none) == reads[i].is_under_beam
      and step.dump.is_named(folder, reads[i].dump)
      and step.read.fill < fills.size
      and fills[step.read.fill].is_from(reads[i].source, folder)
  }
}

// Checks every file that the plan names, in order, and keeps at most `max_open` of them open.
pub fn Campaign.open(folder: Path, tests: [Test], memory_size: Size, max_open: Int) -> Campaign {
  claim if succeeds {
    carries_out(result.steps, result.fills, reads_of(tests), folder)
  }

  var campaign = Campaign { memory_size }, fills = Map<Source, Size>()
  var next = Read { test: 0, write: 0, number: 0 }
  for t, test in tests {
    invariant next.test == t and next.write == writes_in(tests[..t])
    invariant campaign.has_opened(reads_of(tests[..t]), next, fills, folder)
    invariant if campaign.steps.last() is some(last) { last.read.write < next.write }

    for w, write in test.writes {
      spec earlier = reads_of(tests[..t]) + reads_after(test.writes[..w], t, writes_in(tests[..t]))

      invariant next.test == t and next.write == writes_in(tests[..t]) + w
      invariant campaign.has_opened(earlier, next, fills, folder)
      invariant if campaign.steps.last() is some(last) { last.read.write < next.write }

      next.fill = fills.get_or_insert(write.source, campaign.fills.size)
      if next.fill == campaign.fills.size {
        campaign.fills.push(match write.source {
          :repeat(bytes) if bytes.size < max_window => :short(bytes)
          :repeat(bytes) => :long(Pattern.repeating(bytes))
          :image(name) => :image(campaign.open_image(folder, name, max_open))
        })
      }

      before_beam = write.reads_before_beam()
      for d, name in write.dumps {
        spec done = earlier + reads_into(write, t, next.write)[..d]

        invariant campaign.has_opened(done, next, fills, folder)
        invariant if campaign.steps.last() is some(last) { next.follows(last.read) }

        next.aim = if d < before_beam { none } else { test.aimed_at(memory_size) }
        dump = campaign.open_image(folder, name, max_open)
        campaign.steps.push(Step { read: next, dump })
        next.number += 1
      }

      next.write += 1
    }

    next.test += 1
  }

  campaign
}

spec fn Campaign.has_opened(
  self,
  reads: [PlannedRead],
  next: Read,
  fills: Map<Source, Size>,
  folder: Path,
) -> Bool {
  carries_out(@steps, @fills, reads, folder)
    and next.number == @steps.size
    and every source, fill in fills { fill < @fills.size and @fills[fill].is_from(source, folder) }
}

fn Campaign.open_image(self, folder: Path, name: Str, max_open: Int) -> Image {
  Image.open(folder, name, @memory_size, stays_open: @fills.size + @steps.size < max_open)
}

fn Campaign.reads(self) -> List<Read> { @steps.map(step => step.read) }

// Hands out the pieces of the memory, in order.
type Pieces { memory_size: Size, rule: RunRule, piece_size: Size, start: Size = 0 }

fn Pieces.next(edit self) -> Piece? {
  // Each begins where the one before ended, and they go on to the end of the memory.
  claim match result {
    some(piece) =>
      piece.start == old @start and piece.end == @start and piece.view_end <= @memory_size
    none => @start == old @start and @start >= @memory_size
  }

  if @start >= @memory_size { return none }
  piece = Piece(@start, min(@start + @piece_size, @memory_size), @memory_size, @rule)
  @start = piece.end
  piece
}

locked port Dealer = Pieces { next }

// Compares every dump with what was written. The result is the same for any `piece_size`.
pub fn Campaign.compare(self, rule: RunRule, piece_size: Size, lists_events: Bool) -> Sorter {
  require piece_size > 0
  claim if succeeds { result.reads == @steps.map(step => step.read) }

  workers = List.filled(min(cores.count(), @memory_size.ceil_div(piece_size)), rule)
  surveys = with Dealer = Pieces { memory_size: @memory_size, rule, piece_size } {
    cores.map(workers, each => @follow_pieces(each, lists_events))
  }

  for fill in @fills {
    if fill is :image(image) { image.fail_if_changed() }
  }

  for step in @steps { step.dump.fail_if_changed() }
  Sorter(@reads(), surveys)
}

// One core's work, which goes on until no piece is left.
fn Campaign.follow_pieces(self, rule: RunRule, lists_events: Bool) -> List<Haul> {
  claim never uses files except [files.read]
  claim if succeeds { missing_from(result) == 0 }

  var survey = Survey(@reads(), lists_events), patterns = PatternCache(@fills)
  var buffer = List.filled(min(@memory_size, max_read), u8(0))
  while Dealer.next() is some(piece) {
    @follow_piece(piece, rule, edit survey, edit patterns, edit buffer)
    survey.end_piece(piece, (fill, bits) => patterns.values_of(fill, bits))
  }

  survey.finish()
}

// Follows one piece through every dump.
fn Campaign.follow_piece(
  self,
  piece: Piece,
  rule: RunRule,
  edit survey: Survey,
  edit patterns: PatternCache,
  edit buffer: [u8],
) {
  proved require identical(patterns.fills, @fills[..]), survey.is_between_pieces()
  claim never uses files except [files.read]
  claim identical(patterns.fills, @fills[..])

  // Each dump is compared with what was written before it.
  claim before compare_piece(step, compared, pattern, _, _) {
    @fills.get(step.read.fill) is some(fill)
      and fill.is_given_by(pattern, compared.view_start, compared.view_end)
  }

  // A comparison is passed on as it is, with its own pattern and read.
  claim before Survey.add(_, found, pattern, read) {
    last compare_piece(step, _, pattern, _, _) returned compared
      and compared == found
      and step.read == read
  }

  patterns.drop_excerpt()
  for n, step in @steps {
    invariant identical(patterns.fills, @fills[..]) and patterns.is_fresh()
    invariant if n == 0 {
      survey.is_between_pieces()
    } else {
      latest = @steps[n - 1].read
      patterns.has(latest.fill, piece.view_start, piece.view_end)
        and survey.tracker.has_observed(patterns.get(latest.fill), latest)
    }

    patterns.load(step.read.fill, piece.view_start, piece.view_end)
    pattern = patterns.get(step.read.fill)
    survey.add(compare_piece(step, piece, pattern, rule, edit buffer), pattern, step.read)
  }
}

fn compare_piece(
  step: Step,
  piece: Piece,
  pattern: Pattern,
  rule: RunRule,
  edit buffer: [u8],
) -> Differences {
  proved require pattern.covers(piece.view_start, piece.view_end)
  claim never uses files except [files.read]

  // The total is that of a plain comparison of the file's bytes at the piece's own addresses.
  claim every contents: List<u8> {
    if succeeds and step.dump.holds(contents) {
      piece.end <= contents.size
        and result.total() == ones_in(flipped_in(contents, 0, pattern)[piece.start..piece.end])
        and result.has_marks_of(flipped_in(contents, 0, pattern), 0, piece)
    }
  }

  claim if succeeds { runs.are_apart(result.runs, result.marks) }

  var comparison = Comparison(piece, rule)
  for at in piece.view_start..piece.view_end by buffer.size {
    invariant comparison.piece == piece and at == piece.view_start + comparison.flipped.size
    invariant every contents: List<u8> {
      if step.dump.holds(contents) and at > piece.view_start {
        at <= contents.size
          and comparison.flipped == flipped_in(contents, 0, pattern)[piece.view_start..at]
      }
    }

    edit bytes = buffer.first_items(piece.view_end - at)
    step.dump.read(at, edit bytes)
    comparison.add(bytes, at, pattern)
  }

  comparison.finish()
}
