import random
import runninghead { Document, Options }
import ./helpers { bodies_of, cited, pages_of, prose, removed, stripped }

const joining = Options { join_broken_words: true }

fn joined(sketches: [Text]) -> Document { stripped(sketches, joining) }

fn joined_page(sketch: Str) -> Text { joined([copy sketch]).text }

fn parts(document: Document) -> List<Text> {
  document.stretches.map(each => copy document.text[each.start..each.end])
}

test "a broken word is joined at any of the three hyphens, but only on request" {
  sketch = "The north har{each("-", "\u{2010}", "\u{ad}")}|bor was dredged."
  expect joined_page(sketch) == "The north harbor was dredged.\n"
  expect stripped([sketch]).text == sketch.replace("|", "\n") + "\n"
}

test joined_page {
  "  The har-  |\tbor is un-|usually deep. " => "  The harbor is unusually deep. \n"
  "un-|usu-|ally"                            => "unusually\n"
  "га-|вань"                                 => "гавань\n"
  "a deep-water har-|bor"                    => "a deep-water harbor\n"
  "har-||bor"                                => "har-\n\nbor\n"
  "The north har-"                           => "The north har-\n"
  "a well-|known port"                       => "a wellknown port\n"
  "re\u{301}-|sume\u{301}"                   => "re\u{301}sume\u{301}\n"
  "har-\nbor"                                => "har-\nbor\n"
  "har-\n|bor"                               => "harbor\n"
}

test "other pairs of lines keep every character" {
  (first, second) = each(
    ("Anglo-", "Saxon"),
    ("mid-", "2026"),
    ("a 12-", "ton crane"),
    ("the quay -", "and more"),
    ("the quay--", "and more"),
    ("the quay—", "and more"),
    ("-", "and more"),
  )

  expect joined_page("{first}|{second}") == "{first}\n{second}\n"
}

test "a report still loses its headers and footers, and keeps its labels" {
  var pages = pages_of(
    List.filled_by(3, at => "Annual Report|*|{prose(100 + at)}|{prose(200 + at)}|Page {7 + at}")
  )
  pages[1][4] = "The north har-"
  pages[1][5] = "bor was dredged."

  document = runninghead.strip(pages, joining)
  expect removed(document) == List.filled_by(3, at => "Annual Report|Page {7 + at}")
  expect cited(document) == "7 8 9"
  expect document.text.lines().size == 23
  expect document.text.lines()[11] == "The north harbor was dredged."
}

test "a word is joined from page to page, and each half is credited to its own" {
  document = joined(["Ports|The north har- |7", "Ports|8", "Ports|  bor was dredged.|9"])
  expect document.text == "The north harbor was dredged.\n"
  expect parts(document) == ["The north har", "", "bor was dredged.\n"]
  expect document.stretch_at("The north ha".size)?.label == :printed("7")
  expect document.stretch_at("The north har".size)?.label == :printed("9")
}

test "a blank line between two pages stops a join only if it's kept" {
  expect joined(["har-", "", "bor"]).text == "har-\n\nbor\n"
  expect joined(["un-||7", "usu-||8", "ally||9"]).text == "unusually\n"
}

const broken_at_heading: List<Text> = [
  "Vessel Tons|**|the har-|1",
  "Vessel Tons|bor was dredged.|**|2",
  "Vessel Tons|**|3",
]

test "a word is joined over the repeat of a heading that's kept once" {
  document = stripped(broken_at_heading, Options { ..joining, keep_once: ["Vessel*"] })
  expect removed(document) == ["1", "Vessel Tons|2", "Vessel Tons|3"]
  expect cited(document) == "1 2 3"
  expect document.text.lines().has("the harbor was dredged.")
  expect parts(document)[0].ends_with("\nthe har")
}

test "but not over a heading that's kept always" {
  document = stripped(broken_at_heading, Options { ..joining, keep_always: ["Vessel*"] })
  expect removed(document) == ["1", "2", "3"]
  expect cited(document) == "1 2 3"
  expect document.text.contains("\nthe har-\nVessel Tons\nbor was dredged.\n")
}

const starts: List<Text> = ["", "", "", " ", "\t\u{a0}", "A", "7", "("]
const middles: List<Text> = ["", "a", "har", "bor", "га", "e\u{301}", "𐐨", "港", "deep-water", "12"]
const ends: List<Text> = ["", " ", "-", "-", "- \r", "\u{2010}", "\u{ad}\u{3000}", "--", " -", "—"]

fn pick(choices: [Text], edit rng: random.Rng) -> Text { choices[rng.below(choices.size)] }

// The header and the footer would both be joined to the body, if they were kept.
fn draw_pages(edit rng: random.Rng) -> List<List<Text>> {
  List.filled_by(rng.below(10), at => {
    var page = List.filled_by(
      rng.below(5),
      _ => pick(starts, edit rng) + pick(middles, edit rng) + pick(ends, edit rng),
    )
    if rng.below(4) > 0 { page.insert(0, "annual re-") }
    if rng.below(4) > 0 { page.push("page {at + 1}") }
    page
  })
}

test "drawn pages are joined as the model says, and nothing else changes" {
  var joins = 0, joins_between_pages = 0
  for seed in 0..400 {
    var rng = random.new(seed)
    pages = draw_pages(edit rng)
    document = runninghead.strip(pages, joining)
    bodies = bodies_of(document, joining)
    expect parts(document) == bodies and document.text == bodies.join("")

    otherwise = runninghead.strip(pages)
    expect document.pages == otherwise.pages and cited(document) == cited(otherwise)
    joins += otherwise.text.count("\n") - document.text.count("\n")
    joins_between_pages += bodies.count(body => not body.is_empty() and not body.ends_with("\n"))
  }

  expect joins > 500 and joins_between_pages > 100
}
