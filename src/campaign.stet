// Carries out a plan. Each core takes a piece of the memory and follows it through every dump, so
// what's known about that piece stays in the core's cache, and no file is ever held whole.
import cores
import ./files { Image }
import ./pattern { Pattern }
import ./pieces { Comparison, Piece }
import ./plan { Source, Test }
import ./runs { RunRule }
import ./sorter { Sorter, Survey }
import ./tracker { Read }

// What a write put in the memory.
type Fill = repeat(Pattern) | image(Image)

// A read of the plan, and the position in `fills` of what was written before it.
data Step { read: Read, dump: Image, fill: Size }

// Writes that are alike share a fill.
pub type Campaign { memory_size: Size, fills: List<Fill> = [], steps: List<Step> = [] }

// Checks every file that the plan names, in order, and keeps at most `max_open` of them open.
pub fn Campaign.open(folder: Path, tests: [Test], memory_size: Size, max_open: Int) -> Campaign {
  var campaign = Campaign { memory_size }, fills = Map<Source, Size>()
  var next = Read { test: 0, write: 0, number: 0 }
  for test in tests {
    for write in test.writes {
      fill = fills.get_or_insert(write.source, campaign.fills.size)
      if fill == campaign.fills.size {
        campaign.fills.push(match write.source {
          :repeat(bytes) => :repeat(Pattern.repeating(bytes))
          :image(name) => :image(campaign.open_image(folder, name, max_open))
        })
      }

      for name in write.dumps {
        dump = campaign.open_image(folder, name, max_open)
        campaign.steps.push(Step { read: next, dump, fill })
        next.number += 1
      }

      next.write += 1
    }

    next.test += 1
  }

  campaign
}

fn Campaign.open_image(self, folder: Path, name: Str, max_open: Int) -> Image {
  Image.open(folder, name, @memory_size, stays_open: @fills.size + @steps.size < max_open)
}

// Compares every dump with what was written. The result is the same for any `piece_size`.
pub fn Campaign.compare(self, rule: RunRule, piece_size: Size) -> Sorter {
  require piece_size > 0

  (sorter, _) = cores.fold_stream(
    Size(0),
    (edit start) => {
      if start >= @memory_size { return none }
      piece = Piece(start, min(start + piece_size, @memory_size), @memory_size, rule)
      start = piece.end
      piece
    },
    :in_order,
    Sorter(@steps.map(step => step.read.test)),
    piece => @follow(piece, rule).finish(),
    (edit sorter, take found) => sorter.add(found),
  )

  for fill in @fills {
    if fill is :image(image) { image.fail_if_changed() }
  }

  for step in @steps { step.dump.fail_if_changed() }
  sorter
}

fn Campaign.follow(self, piece: Piece, rule: RunRule) -> Survey {
  size = piece.view_end - piece.view_start
  var survey = Survey(), buffer = List.filled(min(size, pieces.max_read), u8(0))

  // The piece's part of the latest pattern file, which a later write often uses again.
  var excerpt = Pattern.repeating([0]), excerpt_fill: Size? = none
  for step in @steps {
    if @fills[step.fill] is :image(image) and excerpt_fill != step.fill {
      excerpt = Pattern.excerpt(
        piece.view_start,
        size,
        (edit bytes) => image.read(piece.view_start, edit bytes),
      )
      excerpt_fill = step.fill
    }

    pattern = if @fills[step.fill] is :repeat(repeating) { repeating } else { excerpt }
    var comparison = Comparison(piece, rule)
    for at in piece.view_start..piece.view_end by pieces.max_read {
      edit bytes = buffer.first_items(piece.view_end - at)
      step.dump.read(at, edit bytes)
      comparison.add(bytes, at, pattern)
    }

    survey.add(comparison.finish(), pattern, step.read)
  }

  survey
}
