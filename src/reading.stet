// Says what it is to read a line faithfully. These are the claims' terms, and they deliberately
// share no code with the reader in parser.stet.
import unicode
import ./numeral { Numeral }
import ./pattern { Symbol }
import ./resemblance { shape_of }

// Whether a line may be read as these characters.
pub spec fn is_tidied_from(chars: [Char], line: Str) -> Bool {
  any closed: List<Char> {
    is_closed_up_from(closed, line.chars.remaining()) and is_mended_from(chars, closed)
  }
}

// A line either stays as it is, or has lookalikes swapped in one word. If it's a heading, nothing
// before the heading's number changes, so it's still one. Nor does any of a caption's number.
pub spec fn is_mended_from(mended: [Char], line: [Char]) -> Bool {
  mended == line or any start in 0..=line.size {
    any word: List<Char> {
      is_lookalike_at(line, start, word)
        and (every end in start + 1..=line.size { not is_heading_word(line[..end]) })
        and (every at in start..line.size { not is_in_caption_number(line, at) })
        and mended == line[..start] + word + line[start + word.size..]
    }
  }
}

pub spec fn is_lookalike_at(line: [Char], start: Int, word: [Char]) -> Bool {
  0 <= start <= line.size - word.size and every at, c in word {
    not c.is_space() and shape_of(c) == shape_of(line[start + at])
  }
}

// A line either stays as it is, or loses the spaces around a capital and a mark that begin it.
pub spec fn is_closed_up_from(closed: [Char], line: [Char]) -> Bool {
  closed == line or any start in 0..=line.size {
    any mark in 0..start {
      any capital in 0..mark {
        unicode.is_upper(line[capital])
          and has_joiner_at(line, mark)
          and (every at in 0..start { at == capital or at == mark or line[at].is_space() })
          and closed == [line[capital], line[mark]] + line[start..]
      }
    }
  }
}

// Whether the symbols stand for `line[..end]` in order, leaving out just the filler.
pub spec fn accounts_for(symbols: [Symbol], line: [Char], end: Int) -> Bool {
  decreases max(end, 0)

  if not (0 < end <= line.size) { return end == 0 and symbols.is_empty() }
  (is_filler(line[end - 1], symbols) and accounts_for(symbols, line, end - 1))
    or (symbols.last() is some(last) and any start in 0..end {
      earlier = symbols[..symbols.size - 1]
      stands_for(last, line, start, end)
        and not (last is :text(c) | :caption(c) and is_filler(c, earlier))
        and accounts_for(earlier, line, start)
    })
}

// Filler is a space, or a punctuation mark that repeats the one before it.
pub spec fn is_filler(c: Char, before: [Symbol]) -> Bool {
  not is_word_char(c)
    and (c.is_space() or (before.last() is some(:text(last) | :caption(last)) and last == c))
}

// A digit, a lone capital or any part of a caption's number is never mere text, so it can't pass
// for a scanning error.
pub spec fn stands_for(symbol: Symbol, line: [Char], start: Int, end: Int) -> Bool {
  0 <= start < end <= line.size and match symbol {
    :exact(c) => end == start + 1 and line[start] == c and is_word_char(c)
    :caption(c) => end == start + 1 and line[start] == c and is_in_caption_number(line, start)
    :text(c) => end == start + 1
      and line[start] == c
      and not is_in_caption_number(line, start)
      and not unicode.is_digit(c)
      and not (unicode.is_letter(c) and unicode.is_upper(c) and stands_apart(line, start, end))
    :number(number) | :heading(number) => any section in 0..=start {
      is_number_at(number, line, section, start, end)
        and (symbol is :heading(_)) == is_heading_number_at(line, section, start, end)
    }
  }
}

// A number is a word, or all of a run of digits in one. Its prefix is `line[section..start]`.
pub spec fn is_number_at(
  number: Numeral,
  line: [Char],
  section: Int,
  start: Int,
  end: Int,
) -> Bool {
  can_hold_number(line, section, start, end)
    and number.is_spelled_by(line[start..end], line[section..start])
}

pub spec fn can_hold_number(line: [Char], section: Int, start: Int, end: Int) -> Bool {
  0 <= section <= start <= end <= line.size
    and not has_digit_at(line, section - 1)
    and (stands_apart(line, start, end) or is_digit_run(line, start, end))
}

// Whether a line has the number whole, and not as the number of a heading or a caption.
pub spec fn shows_whole(line: [Char], number: Numeral) -> Bool {
  any section in 0..line.size {
    any start in section..line.size {
      any end in start..=line.size {
        is_whole_at(number, line, section, start, end)
          and not is_heading_number_at(line, section, start, end)
      }
    }
  }
}

// No point, comma or dash joins a whole number to more digits, and it isn't a guess at S1 or B1.
pub spec fn is_whole_at(number: Numeral, line: [Char], section: Int, start: Int, end: Int) -> Bool {
  is_number_at(number, line, section, start, end)
    and not (has_digit_at(line, section - 2) and has_joiner_at(line, section - 1))
    and not (has_joiner_at(line, end) and has_digit_at(line, end + 1))
    and not (has_joiner_at(line, end) and begins_with_misread_digits(line[end + 1..]))
    and line.get(start) is not some('S' | 'B')
}

pub spec fn begins_with_misread_digits(text: [Char]) -> Bool {
  any end in 1..=text.size {
    not has_word_char_at(text, end)
      and every at in 0..end { text[at] is 'l' | 'I' | 'O' | '0'..='9' }
  }
}

// Whether the number comes straight after a Chapter, Question, Figure or Table that begins its
// line, or is any part of a caption's number. The 3 and the 3-7 of "Chapter 3-7" don't count, since
// together they're a page number.
pub spec fn is_heading_number_at(line: [Char], section: Int, start: Int, end: Int) -> Bool {
  if is_in_caption_number(line, start) { return true }
  if not (0 <= section <= line.size) { return false }
  before = line[..section]
  has_section = section < start or (has_joiner_at(line, end) and has_digit_at(line, end + 1))
  is_heading_word(before)
    and not (has_section and is_only_word(before, ['c', 'h', 'a', 'p', 't', 'e', 'r']))
}

pub spec fn is_heading_word(text: [Char]) -> Bool {
  is_only_word(text, ['c', 'h', 'a', 'p', 't', 'e', 'r']) or is_caption_word(text)
}

pub spec fn is_caption_word(text: [Char]) -> Bool {
  is_only_word(text, ['q', 'u', 'e', 's', 't', 'i', 'o', 'n'])
    or is_only_word(text, ['f', 'i', 'g', 'u', 'r', 'e'])
    or is_only_word(text, ['t', 'a', 'b', 'l', 'e'])
}

pub spec fn is_in_caption_number(line: [Char], at: Int) -> Bool {
  0 <= at < line.size and any start in 0..=at {
    begins_caption_number(line, start)
      and every each in start..=at { not ends_caption_number(line, each) }
  }
}

// A caption's number is the word after Question, Figure or Table, if it has a digit before a space.
pub spec fn begins_caption_number(line: [Char], start: Int) -> Bool {
  has_word_char_at(line, start)
    and is_caption_word(line[..start])
    and not (has_word_char_at(line, start - 1) and unicode.is_letter(line[start]))
    and any digit in start..line.size {
      has_digit_at(line, digit) and every at in start..digit { not line[at].is_space() }
    }
}

// It goes on to a space, unless a dash on either side of that joins more digits to it.
pub spec fn ends_caption_number(line: [Char], at: Int) -> Bool {
  0 < at < line.size
    and line[at].is_space()
    and not line[at - 1].is_space()
    and not any next in at..line.size {
      begins_digits(line, next) and any dash in at - 1..next {
        has_dash_at(line, dash) and every gap in at..next { gap == dash or line[gap].is_space() }
      }
    }
}

// The first of them may be misread, as in "l0".
pub spec fn begins_digits(line: [Char], start: Int) -> Bool {
  0 <= start and any digit in start..line.size {
    has_digit_at(line, digit) and every at in start..digit { line[at] is 'l' | 'I' | 'O' }
  }
}

// Whether a text is this word, in any case, with nothing but spaces and punctuation around it.
pub spec fn is_only_word(text: [Char], word: [Char]) -> Bool {
  any start in 0..=text.size - word.size {
    every at, c in text {
      if start <= at < start + word.size {
        c.lower_ascii() == word[at - start]
      } else {
        not is_word_char(c)
      }
    }
  }
}

pub spec fn stands_apart(line: [Char], start: Int, end: Int) -> Bool {
  not has_word_char_at(line, start - 1) and not has_word_char_at(line, end)
}

spec fn is_digit_run(line: [Char], start: Int, end: Int) -> Bool {
  not has_digit_at(line, start - 1)
    and not has_digit_at(line, end)
    and every at in start..end { has_digit_at(line, at) }
}

pub spec fn is_word_char(c: Char) -> Bool { unicode.is_letter(c) or unicode.is_digit(c) }

pub spec fn has_word_char_at(line: [Char], at: Int) -> Bool {
  0 <= at < line.size and is_word_char(line[at])
}

pub spec fn has_digit_at(line: [Char], at: Int) -> Bool {
  0 <= at < line.size and unicode.is_digit(line[at])
}

// These include the Arabic point and comma. An em dash parts things, as in "Report 2026—7".
spec fn has_joiner_at(line: [Char], at: Int) -> Bool {
  has_dash_at(line, at) or (0 <= at < line.size and line[at] is '.' | ',' | '\u{66b}' | '\u{66c}')
}

spec fn has_dash_at(line: [Char], at: Int) -> Bool {
  0 <= at < line.size
    and line[at] is '-' | '\u{2010}'..='\u{2013}' | '\u{2212}' | '\u{fe63}' | '\u{ff0d}'
}
