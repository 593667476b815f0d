// Carries out a plan. Each core takes a piece of the memory and follows it through every dump, so
// what's known about that piece stays in the core's cache, and files needn't be held whole.
import cores
import ./events { Haul }
import ./files { Image }
import ./pattern { Pattern }
import ./pieces { Comparison, Differences, Piece, max_read }
import ./plan { Source, Test }
import ./runs { RunRule }
import ./scan { max_window }
import ./sorter { Sorter, Survey }
import ./tracker { Read }

// What a write put in the memory. A Pattern takes at least a window's memory, and a plan may have
// thousands of short ones, so each is made only while it's needed.
type Fill = short(List<u8>) | long(Pattern) | image(Image)

// A read of the plan, and the position in `fills` of what was written before it.
data Step { read: Read, dump: Image, fill: Size }

// Writes that are alike share a fill.
pub type Campaign { memory_size: Size, fills: List<Fill> = [], steps: List<Step> = [] }

// Checks every file that the plan names, in order, and keeps at most `max_open` of them open.
pub fn Campaign.open(folder: Path, tests: [Test], memory_size: Size, max_open: Int) -> Campaign {
  var campaign = Campaign { memory_size }, fills = Map<Source, Size>()
  var next = Read { test: 0, write: 0, number: 0 }
  for test in tests {
    for write in test.writes {
      fill = fills.get_or_insert(write.source, campaign.fills.size)
      if fill == campaign.fills.size {
        campaign.fills.push(match write.source {
          :repeat(bytes) if bytes.size < max_window => :short(bytes)
          :repeat(bytes) => :long(Pattern.repeating(bytes))
          :image(name) => :image(campaign.open_image(folder, name, max_open))
        })
      }

      for name in write.dumps {
        dump = campaign.open_image(folder, name, max_open)
        campaign.steps.push(Step { read: next, dump, fill })
        next.number += 1
      }

      next.write += 1
    }

    next.test += 1
  }

  campaign
}

fn Campaign.open_image(self, folder: Path, name: Str, max_open: Int) -> Image {
  Image.open(folder, name, @memory_size, stays_open: @fills.size + @steps.size < max_open)
}

// Hands out the pieces of the memory, in order.
type Pieces { memory_size: Size, rule: RunRule, piece_size: Size, start: Size = 0 }

fn Pieces.next(edit self) -> Piece? {
  if @start >= @memory_size { return none }
  piece = Piece(@start, min(@start + @piece_size, @memory_size), @memory_size, @rule)
  @start = piece.end
  piece
}

locked port Dealer = Pieces { next }

// Compares every dump with what was written. The result is the same for any `piece_size`.
pub fn Campaign.compare(self, rule: RunRule, piece_size: Size) -> Sorter {
  require piece_size > 0

  workers = List.filled(min(cores.count(), @memory_size.ceil_div(piece_size)), rule)
  surveys = with Dealer = Pieces { memory_size: @memory_size, rule, piece_size } {
    cores.map(workers, each => @follow_pieces(each))
  }

  for fill in @fills {
    if fill is :image(image) { image.fail_if_changed() }
  }

  for step in @steps { step.dump.fail_if_changed() }
  Sorter(@steps.map(step => step.read.test), surveys)
}

// One core's work, which goes on until no piece is left.
fn Campaign.follow_pieces(self, rule: RunRule) -> List<Haul> {
  var survey = Survey(@steps.size), buffer = List.filled(min(@memory_size, max_read), u8(0))

  // The latest short pattern, and the piece's part of the latest file, which is often used again.
  var short = Pattern.repeating([0]), short_fill: Size? = none, excerpt = Pattern.repeating([0])
  while Dealer.next() is some(piece) {
    var excerpt_fill: Size? = none
    for step in @steps {
      match @fills[step.fill] {
        :short(bytes) if short_fill != step.fill => {
          short = Pattern.repeating(bytes)
          short_fill = step.fill
        }
        :image(image) if excerpt_fill != step.fill => {
          excerpt = excerpt.into_excerpt(piece.view_start, piece.view_end, (edit bytes) => {
            image.read(piece.view_start, edit bytes)
          })

          excerpt_fill = step.fill
        }
        else => {}
      }

      pattern = match @fills[step.fill] {
        :short(_) => short
        :long(long) => long
        :image(_) => excerpt
      }

      survey.add(compare_piece(step.dump, piece, pattern, rule, edit buffer), pattern, step.read)
    }

    survey.end_piece()
  }

  survey.finish()
}

fn compare_piece(
  dump: Image,
  piece: Piece,
  pattern: Pattern,
  rule: RunRule,
  edit buffer: [u8],
) -> Differences {
  var comparison = Comparison(piece, rule)
  for at in piece.view_start..piece.view_end by max_read {
    edit bytes = buffer.first_items(piece.view_end - at)
    dump.read(at, edit bytes)
    comparison.add(bytes, at, pattern)
  }

  comparison.finish()
}
