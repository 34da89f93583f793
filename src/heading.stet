// Finds the word that begins a heading or a caption, such as "Question 3". The number after it says
// nothing about pages.
import ./character { is_in_word, run_end }
import ./reading

pub type Kind = chapter | caption

// All that comes before a heading's number. The word ends at `word_end`, and the spaces and
// punctuation after it at `end`.
pub data Lead { kind: Kind, word_end: Size, end: Size }

// Whether what begins at `at` comes straight after the word.
pub fn Lead.is_just_before(self, at: Int) -> Bool { @word_end <= at <= @end }

pub spec fn is_lead_of(found: Lead?, line: [Char]) -> Bool {
  every at in 0..=line.size {
    kind = if found is some(lead) and lead.word_end <= at <= lead.end { lead.kind } else { none }
    reading.is_caption_word(line[..at]) == (kind is some(:caption))
      and reading.is_only_word(line[..at], ['c', 'h', 'a', 'p', 't', 'e', 'r'])
        == (kind is some(:chapter))
  }
}

// A letter may touch the word, since the l of "Tablel" could be a misread 1.
pub fn lead_of(line: [Char]) -> Lead? {
  claim is_lead_of(result, line)
  claim if result is some(lead) {
    lead.word_end <= lead.end <= line.size
      and reading.has_word_char_at(line, lead.word_end - 1)
      and (every at in lead.word_end..lead.end { not reading.has_word_char_at(line, at) })
      and (lead.end == line.size or reading.has_word_char_at(line, lead.end))
  }

  start = run_end(line, 0, c => not is_in_word(c))
  lead_with(line, start, ['c', 'h', 'a', 'p', 't', 'e', 'r'], :chapter)
    else lead_with(line, start, ['q', 'u', 'e', 's', 't', 'i', 'o', 'n'], :caption)
    else lead_with(line, start, ['f', 'i', 'g', 'u', 'r', 'e'], :caption)
    else lead_with(line, start, ['t', 'a', 'b', 'l', 'e'], :caption)
}

// `start` is where the line's first word begins.
fn lead_with(line: [Char], start: Size, word: [Char], kind: Kind) -> Lead? {
  proved require word.size > 0 and every c in word { c is 'a'..='z' }
  proved require start == line.size or reading.has_word_char_at(line, start)
  proved require every at in 0..start { not reading.has_word_char_at(line, at) }
  claim every at in 0..=line.size {
    reading.is_only_word(line[..at], word)
      == (result is some(lead) and lead.word_end <= at <= lead.end)
  }

  if word.size > line.size - start { return none }
  for at, c in word {
    if line[start + at].lower_ascii() != c { return none }
  }

  word_end = start + word.size
  Lead { kind, word_end, end: run_end(line, word_end, c => not is_in_word(c)) }
}
