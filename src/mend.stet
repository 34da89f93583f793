// Puts a number back in a line whose scan has lookalikes in its place, such as "lO" for 10.
import ./caption
import ./character { seen_as }
import ./heading
import ./reading

// `spelling` is what was printed at `start`, and `scanned` is what the line has there.
pub data Mend { start: Size, scanned: List<Char>, spelling: List<Char> }

// The mend for each line that needs one, by its page and its index.
pub type Mends = Map<(Size, Size), Mend>

// Returns the ways to read a word of the line as this number. Only the first and the last word that
// look like it are tried, or a long row of them would take quadratic time.
pub fn find(line: [Char], spelling: [Char]) -> List<Mend> {
  var starts = List<Size>()
  for start in 0..line.size {
    if looks_like(line, start, spelling)
        and not is_in_latin_word(line, start - 1)
        and not is_in_latin_word(line, start + spelling.size) {
      starts.truncate(1)
      starts.push(start)
    }
  }

  starts.map(start => Mend { start, scanned: line[start..].first_items(spelling.size), spelling })
}

// Other letters may touch a number, as in "第12页".
fn is_in_latin_word(line: [Char], at: Int) -> Bool {
  line.get(at) is some('a'..='z' | 'A'..='Z' | '0'..='9')
}

fn looks_like(line: [Char], start: Size, spelling: [Char]) -> Bool {
  claim if result { reading.is_lookalike_at(line, start, spelling) }

  if start > line.size or spelling.size > line.size - start { return false }
  for at, c in spelling {
    scanned = line[start + at]
    if c.is_space() or (c != scanned and (seen_as(c) is none or seen_as(c) != seen_as(scanned))) {
      return false
    }
  }

  true
}

// Holds a mend to the rule, however it was found: it only swaps lookalikes, and can't unmake a
// heading or a caption's number.
pub fn Mend.apply(self, take line: List<Char>) -> List<Char> {
  claim reading.is_mended_from(result, old line)

  if not looks_like(line, @start, @spelling) { return line }
  if heading.lead_of(line) is some(lead) and @start < lead.end { return line }
  if @start < caption.number_in(line).end { return line }
  line[..@start] + @spelling + line[@start + @spelling.size..]
}
