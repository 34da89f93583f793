// Finds page numbers that can't be read on their own, such as the "lO" between pages 9 and 11.
import unicode
import ./edge_line { EdgeLine }
import ./likeness
import ./mend { Mend, Mends }
import ./numeral { Numeral }
import ./pattern { Number, Pattern, close_up }
import ./sequence
import ./survey { Survey }

// The number in a line that's likeliest to be its page's. `support` counts the nearby pages on
// which it has advanced, in the same place.
data Clue { line: read EdgeLine, number: read Numeral, support: Int }

pub fn find(pages: [List<Text>], survey: Survey) -> Mends {
  proved require survey.fits(pages)
  claim never panics

  clues = survey.pages.map(lines => lines.filter_map(line => clue_in(survey, line)))
  var mends = Mends()
  for page in 0..pages.size {
    nearby = survey.neighbors(page).flat_map(other => clues[other])
    for line in survey.pages[page] {
      if line.is_kept_always() { continue }
      missing = nearby.filter(
        clue => is_in_place_of(line, clue.line) and not is_borne_out(survey, line, clue)
      )
      for _, alike in missing.group_by(clue => clue.number.value - clue.line.page) {
        if survey.is_enough(alike.size)
            and mend_for(survey, line, pages[page][line.index], alike) is some(found) {
          mends[(page, line.index)] = found
        }
      }
    }
  }

  mends
}

// A line such as "||" has no words until it's mended, so it isn't yet level with "12".
fn is_in_place_of(line: EdgeLine, other: EdgeLine) -> Bool {
  line.edge == other.edge and line.depth == other.depth
}

fn clue_in(survey: Survey, line: EdgeLine) -> Clue? {
  require line.page < survey.pages.size

  numbers = line.pattern.numbers
  if numbers.is_empty() { return none }
  support = sequence.support_in_twins(survey, line, other => line.is_level_with(other))

  // The misread page will make one more.
  var positions = List<Size>()
  for position, number in numbers {
    if survey.is_enough(support[position] + 1) and may_be_folio(number) { positions.push(position) }
  }

  best = try positions.max_by(at => (numbers[at].role is not :plain, support[at]))
  Clue { line, number: numbers[best].numeral, support: support[best] }
}

// A section with a small l in it has been misread itself.
fn may_be_folio(number: Number) -> Bool {
  number.may_be_own() and not number.numeral.prefix.has('l')
}

// Each of the clues is in the line's place on a nearby page, and they all predict the same value.
fn mend_for(survey: Survey, line: EdgeLine, text: Str, clues: [Clue]) -> Mend? {
  require line.page < survey.pages.size

  for predicted in Set.of(
    clues.filter_map(clue => clue.number.advanced(line.page - clue.line.page))
  ) {
    agreeing = clues.filter(clue => predicted.advances_to(clue.number, clue.line.page - line.page))
    if not survey.is_enough(agreeing.size) or can_be_inferred(survey, line, predicted, agreeing) {
      continue
    }

    for found in mend.find(close_up(text.char_list()), predicted.text().char_list()) {
      mended = Pattern.of(text, mend: found)
      is_in_place = agreeing.any(
        clue => reads_like(survey, line, mended, clue)
          or (is_at_same_end(mended, predicted, clue) and not may_be_meant(found.scanned))
      )
      if is_in_place
          and mended.shows(predicted, 0)
          and not is_better_unmended(survey, line, mended, predicted)
          and not may_be_preface(line, found, agreeing) {
        return found
      }
    }
  }

  none
}

// Whether the page already has the predicted number in this place. The line may be just a speck.
fn is_borne_out(survey: Survey, line: EdgeLine, clue: Clue) -> Bool {
  require line.page < survey.pages.size

  survey.pages[line.page].any(
    own => is_in_place_of(line, own) and own.pattern.shows(clue.number, line.page - clue.line.page)
  )
}

fn reads_like(survey: Survey, line: EdgeLine, mended: Pattern, usual: Clue) -> Bool {
  distance = usual.line.page - line.page
  likeness.matches(mended, usual.line.pattern, distance, survey.options.max_errors)
}

// This may be all that's alike, since a short chapter's title may be in only one header.
fn is_at_same_end(mended: Pattern, number: Numeral, usual: Clue) -> Bool {
  (mended.begins_with(number) and usual.line.pattern.begins_with(usual.number))
    or (mended.ends_with(number) and usual.line.pattern.ends_with(usual.number))
}

// Such as the first word of "So it was", or the last of "Annex B" or "Part II".
fn may_be_meant(word: [Char]) -> Bool {
  word.size == 1
    or word is ['i' | 'I', 's' | 'S'] | ['s' | 'S', 'o' | 'O']
    or (word.all(c => unicode.is_letter(c)) and Numeral.parse(word) is not none)
}

// The i of "i ii 3 4" advances as it stands. So does the I-4 of "1-2 1-3 I-4 I-5", but a section is
// read as digits wherever enough pages have those.
fn is_better_unmended(survey: Survey, line: EdgeLine, mended: Pattern, number: Numeral) -> Bool {
  require line.page < survey.pages.size

  own = clue_in(survey, line) else return false
  own.support > 0
    and not mended.shows(own.number, 0)
    and section_digits(own.number) >= section_digits(number)
}

fn section_digits(number: Numeral) -> Int { number.prefix.count(c => unicode.is_digit(c)) }

// Page i often comes just before page 1, so one lost page further on would make it seem to be 1.
fn may_be_preface(line: EdgeLine, found: Mend, agreeing: [Clue]) -> Bool {
  found.scanned is ['i'] and not agreeing.any(each => each.line.page == line.page + 1)
}

// "S1" is already read as 51, but may be a supplement's first page. So it isn't reported as printed
// if the pages on both sides will give it that label anyway.
fn can_be_inferred(survey: Survey, line: EdgeLine, number: Numeral, agreeing: [Clue]) -> Bool {
  line.pattern.numbers.any(own => own.numeral == number)
    and survey.is_enough(agreeing.size - 1)
    and agreeing.any(each => each.line.page < line.page)
    and agreeing.any(each => each.line.page > line.page)
}
