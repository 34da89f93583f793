// A caption's number is a whole word, such as S.1 or 3(a). It tells captions apart, and is no
// label.
import ./helpers { cited, removed, stripped_with }

test "captions stay, and the footers give the labels" {
  captions = each(
    "Table S.1,Table S.2,Table S.3",
    "Figure ES.1,Figure ES.2,Figure ES.3",
    "Figure ES1,Figure ES2,Figure ES3",
    "Table 2A.1,Table 2A.2,Table 2A.3",
    "Table 3 - 1,Table 3 - 2,Table 3 - 3",
    "Figure 3a,Figure 3b,Figure 3c",
    "Question 3(a),Question 3(b),Question 3(c)",
    "Question 3(i),Question 3(ii),Question 3(iii)",
  )
    .split(',')
    .list()

  feet = [40, 41, 42].map(page => "Annual Report   {page}")
  document = stripped_with(List.filled_by(3, at => "{captions[at]}|*|{feet[at]}"))
  expect removed(document) == feet
  expect cited(document) == "40 41 42"
}

test "a caption is still removed if it repeats, or holds the page number" {
  form = each("Table S.1|*|#", "Table 3   #|*", "Chapter 3 - #|*")
  sketches = List.filled_by(5, at => form.replace("#", "{at + 41}"))
  document = stripped_with(sketches)
  expect removed(document) == sketches.map(sketch => sketch.replace("|*", ""))
  expect cited(document) == "41 42 43 44 45"
}
