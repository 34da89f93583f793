// Sets the headers and footers of generated books, and misreads their titles as a scanner might.
import random

pub type Layout = number_at_foot | mirrored | two_line_header

// Returns a page's header and its footer. A page that opens a chapter may drop its header.
pub fn margins(
  layout: Layout,
  title: Str,
  number: Str,
  is_left: Bool,
  drops_header: Bool,
) -> (List<Text>, List<Text>) {
  match layout {
    :number_at_foot if drops_header => ([], ["- {number} -"])
    :number_at_foot => ([title], ["- {number} -"])
    :mirrored if drops_header => ([], [number])
    :mirrored if is_left => (["{number}    The Port in 2026"], [])
    :mirrored => (["{title}    {number}"], [])
    :two_line_header if drops_header => ([], ["Confidential", "Page {number}"])
    :two_line_header => (["The Port in 2026", title], ["Confidential", "Page {number}"])
  }
}

// What can happen to a letter.
pub type Slip = changed | lost | gained | split | lookalike

// Makes one of these slips in a small letter of the title, on about one page in three.
pub fn scanned(title: Str, slips: [Slip], edit rng: random.Rng) -> Text {
  at = rng.below(title.size)
  if rng.below(3) > 0 or title[at] is not 'a'..='z' { return title }
  letter = title[at..at + 1]
  slip = if slips is [only] { only } else { slips[rng.below(slips.size)] }
  misread: Text = match slip {
    :changed => "e"
    :lost => ""
    :gained => "{letter}r"
    :split => "{letter} "
    :lookalike => letter.replace("o", "0").replace("l", "1")
  }

  "{title[..at]}{misread}{title[at + 1..]}"
}
