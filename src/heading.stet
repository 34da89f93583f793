// Knows the number of a heading or a caption, such as "Question 3", which says nothing about pages.
import ./character { is_in_word }
import ./reading

pub type Kind = chapter | caption

// Says what kind of heading a number begins, if `before` is all that comes before it on its line.
pub fn kind_after(before: [Char]) -> Kind? {
  if is_just(before, ['c', 'h', 'a', 'p', 't', 'e', 'r']) { return :chapter }
  if is_caption_word(before) { :caption } else { none }
}

pub fn is_caption_word(text: [Char]) -> Bool {
  claim result == reading.is_caption_word(text)

  is_just(text, ['q', 'u', 'e', 's', 't', 'i', 'o', 'n'])
    or is_just(text, ['f', 'i', 'g', 'u', 'r', 'e'])
    or is_just(text, ['t', 'a', 'b', 'l', 'e'])
}

// Whether a line begins with a heading's word, and `at` comes before the place for its number.
pub fn is_in_lead(line: [Char], at: Size) -> Bool {
  claim if not result {
    every end in at + 1..=line.size { not reading.is_heading_word(line[..end]) }
  }

  // Leading punctuation is passed just once, or a long rule would take quadratic time.
  first = line.find_where(c => is_in_word(c)) else return false
  for last in max(at, first)..line.size {
    if kind_after(line[first..=last]) is not none { return true }
  }

  false
}

fn is_just(text: [Char], word: [Char]) -> Bool {
  proved require word.size > 0 and every c in word { c is 'a'..='z' }
  claim result == reading.is_only_word(text, word)

  start = text.find_where(c => is_in_word(c)) else return false
  if word.size > text.size - start { return false }
  for at, c in word {
    if text[start + at].lower_ascii() != c { return false }
  }

  not text[start + word.size..].any(c => is_in_word(c))
}
