// A caption's number is a whole word, such as S.1 or 3(a). It tells captions apart, and is no
// label.
import ./helpers { cited, is_untouched, removed, stripped, without_prose }

test "captions stay, and the footers give the labels" {
  captions = each(
    "Table S.1,Table S.2,Table S.3",
    "Figure ES.1,Figure ES.2,Figure ES.3",
    "Figure ES1,Figure ES2,Figure ES3",
    "Table 2A.1,Table 2A.2,Table 2A.3",
    "Table 3 - 1,Table 3 - 2,Table 3 - 3",
    "Figure 3a,Figure 3b,Figure 3c",
    "Question 3(a),Question 3(b),Question 3(c)",
    "Question 3(i),Question 3(ii),Question 3(iii)",
  )
    .split(',')
    .list()

  feet = [40, 41, 42].map(page => "Annual Report   {page}")
  document = stripped(List.filled_by(3, at => "{captions[at]}|**|{feet[at]}"))
  expect removed(document) == feet
  expect cited(document) == "40 41 42"
}

test "a caption is still removed if it repeats, or holds the page number" {
  form = each("Table S.1|**|#", "Table 3   #|**", "Chapter 3 - #|**")
  sketches = List.filled_by(5, at => form.replace("#", "{at + 41}"))
  document = stripped(sketches)
  expect removed(document) == without_prose(sketches)
  expect cited(document) == "41 42 43 44 45"
}

type Piece = digit | letter | capitals | point | dash | em_dash | slash | bracket | joined
type Pieces = List<Piece> where it.size <= 3

table spelling(piece: Piece) -> Str {
  :digit    => "3"
  :letter   => "k"
  :capitals => "ES"
  :point    => "."
  :dash     => "-"
  :em_dash  => "—"
  :slash    => "/"
  :bracket  => "("
  :joined   => "3 – 7"
}

// Returns a run of captions whose numbers are the same but for one count.
fn run_of(before: Pieces, after: Pieces) -> List<Text> {
  (start, end) =
    (before.map(piece => spelling(piece)).join(""), after.map(piece => spelling(piece)).join(""))
  form = each("Figure @", "TABLE: @ Tides of the North", "[Question @]")
  counts = each("1 2 3 4", "2(a) 2(b) 2(c) 2(d)", "2e 2f 2g 2h", "2.i 2.ii 2.iii 2.iv")
  counts.words().map(count => form.replace("@", "{start}{count}{end}"))
}

test "no caption is lost or cited, whatever its number is made of" (before: Pieces, after: Pieces) {
  document = stripped(run_of(before, after).map(caption => "{caption}|**"))
  expect is_untouched(document)
  expect cited(document) == "? ? ? ?"
}

test "but each is a header if it holds the page number" (before: Pieces, after: Pieces) {
  captions = run_of(before, after)
  headers = List.filled_by(4, at => "{captions[at]}   Page {at + 41}")
  document = stripped(headers.map(header => "{header}|**"))
  expect removed(document) == headers
  expect cited(document) == "41 42 43 44"
}

test "a spaced hyphen or short dash joins digits to a caption's number" {
  dash = each("-", "\u{2010}", "\u{2013}", "\u{2212}")
  form = each("3 ~ #", "3~ #", "3 ~#", "S.3\u{a0}~   #", "3 ~ 2 ~ #", "3 ~ 2.#", "3 ~ l#")
  document =
    stripped([1, 2, 3].map(count => "Table {form.replace("~", dash).replace("#", "{count}")}|**"))
  expect is_untouched(document)
  expect cited(document) == "? ? ?"
}

test "nothing else does, and a word with no digit is read as any heading's" {
  form = each("Table 3 — #", "Table 3 - p.#", "Table 3 - - #", "Table IV - #", "Table of Tides #")
  headers = [41, 42, 43].map(page => form.replace("#", "{page}"))
  document = stripped(headers.map(header => "{header}|**"))
  expect removed(document) == headers
  expect cited(document) == "41 42 43"
}

test "a caption stays among copies of one with another number" {
  (usual, odd) = each(("3a", "3b"), ("3", "3a"), ("3a", "3"), ("3.1", "3.01"), ("3(v)", "3(5)"))
  captions = [usual, usual, usual, odd].map(number => "Figure {number} and its annual tides")
  expect removed(stripped(captions.map(caption => "{caption}|**"))) == captions[..3] + [""]
}

test "a scanning error doesn't hide a caption that repeats" {
  misread = each("Tablc S.10. Tides", "Table S.l0. Tides", "Table 5.10. Tides", "Table S.10. Tidcs")
  captions = List<Text>.filled(3, "Table S.10. Tides") + [misread]
  expect removed(stripped(captions.map(caption => "{caption}|**"))) == captions
}

test "no part of a caption's number is mended into the page's" {
  (usual, caption) = each(("Table 3 - #", "Table 3 - 11"), ("Table of Tides #", "Table x/11"))
  headers = ["i", "ii", "iii", "iv"].map(page => usual.replace("#", page))
  document = stripped([headers[0], copy caption, headers[2], headers[3]].map(top => "{top}|**"))
  expect removed(document)[1] == ""
  expect cited(document) == "i [ii] iii iv"
}

test "a caption's number includes the mark after it, and may be a word that spells a Roman one" {
  (usual, odd) = each(
    ("Table 3. Cargo by berth", "Table 3: Cargo by berth"),
    ("Table of Contents", "Table d Contents"),
  )

  document = stripped([usual, usual, usual, odd].map(header => "{header}|**"))
  expect removed(document) == [usual, usual, usual, ""]
  expect cited(document) == "? ? ? ?"
}
