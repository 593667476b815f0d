// The line format that the map and the plan share: a keyword, and then the rest of the line.

// What's wrong with a map or a plan. `line` is none if no one line is at fault.
pub data Mistake { line: Int?, message: Text }

pub data Line { number: Int, keyword: Str, rest: Str }

// Leaves out blank lines, and comments, which are lines that begin with #. A line ends at LF, at
// CR LF or at a bare CR.
pub fn split(text: Str) -> List<Line> {
  all = text.trim_prefix("\u{feff}").lines().flat_map(part => part.split('\r').list())
  var found = List<Line>()
  for index, whole in all {
    line = whole.trim()
    keyword = line.words().first() else continue
    if keyword.starts_with("#") { continue }
    found.push(Line { number: index + 1, keyword, rest: line.trim_prefix(keyword).trim() })
  }

  found
}

pub fn Line.mistake(self, message: Str) -> Mistake { Mistake { line: @number, message } }

expect split("\u{feff}# a comment\r\n\r\n  read\trun #2.bin \r\n")
  == [Line { number: 3, keyword: "read", rest: "run #2.bin" }]
