// A title stays on its opening page, though the headers that follow add only a number to it.
import runninghead { Options }
import ./helpers { cited, removed, stripped }

fn headed(title: Str, pages: [Int]) -> List<Text> { pages.map(page => "{title}   {page}") }

test "a chapter keeps its title" {
  (before, after) = (headed("Anchors", [37, 38, 39, 40]), headed("Introduction", [42, 43, 44, 45]))
  document = stripped((before + ["Introduction"] + after).map(top => "{top}|**"))
  expect removed(document) == before + [""] + after
  expect cited(document) == "37 38 39 40 [41] 42 43 44 45"
}

test "a cover keeps its title" {
  headers = headed("Annual Report", [2, 3, 4, 5, 6])
  document = stripped(["Annual Report|**"] + headers.map(top => "{top}|**"))
  expect removed(document) == [""] + headers
  expect cited(document) == "[1] 2 3 4 5 6"
}

test "a header that has lost its number is removed, if an earlier page has it with one" {
  var headers = headed("Annual Report", [40, 41, 42, 43, 44, 45, 46, 47, 48])
  headers[4] = "Annual Report"
  document = stripped(headers.map(top => "{top}|**"))
  expect removed(document) == headers
  expect cited(document) == "40 41 42 43 [44] 45 46 47 48"
}

// Some of these end or begin with a letter that looks like a digit, or have a number of their own.
const titles: List<Text> = [
  "Index",
  "Introduction",
  "Summary of Results",
  "Subject Index",
  "Ports of the World in 2026",
  "Ports in Winter II",
]

test "a title stays, however its headers are numbered and however many errors are allowed" {
  (title, form) = (each(titles), each("@   #", "#   @", "@ — #", "@, p. #"))
  numbers = each("2 3 4 5", "42 43 44 45", "viii ix x xi", "3-2 3-3 3-4 3-5")
  options = Options { min_pages: each(2, 3), max_errors: each(2, 5) }
  headers = numbers.words().map(number => form.replace("@", title).replace("#", number))
  document = stripped(([title] + headers).map(top => "{top}|**"), options)
  expect removed(document) == [""] + headers
}

test "so does one that's misread, or at the foot, or before left and right headers" {
  title = each(
    "Ports of the World",
    "Ports of the Wor1d",
    "Ports of the Worlcl",
    "Ports of the Word",
    "Ports of the World:",
  )
  (left, layout) = (each("Ports of the World   #", "#   Annual Report"), each("@|**", "**|@"))
  headers = List.filled_by(8, at => {
    (if at % 2 == 0 { left } else { "Ports of the World   #" }).replace("#", "{at + 42}")
  })

  sketches = ([copy title] + headers).map(line => layout.replace("@", line))
  expect removed(stripped(sketches, Options { max_errors: 3 })) == [""] + headers
}

test "a line with anything in the number's place is a header, even on the first page" {
  (form, scan) =
    (each("Annual Report   #", "#   Annual Report"), each("18", "B", "~", "q", "4?", "qq"))
  headers = [scan, "42", "43", "44"].map(number => form.replace("#", number))
  expect removed(stripped(headers.map(top => "{top}|**"))) == headers
}

test "a line with nothing there is a header on every page but the first" {
  (form, bare) = (each("Annual Report   #", "#   Annual Report"), each(0..6))
  headers = List.filled_by(6, at => form.replace("#", if at == bare { "" } else { "{at + 41}" }))
  for at, gone in removed(stripped(headers.map(top => "{top}|**"))) {
    expect gone == if at == 0 and bare == 0 { "" } else { headers[at] }
  }
}

test "a numbered title can pass for a header whose number is misread" {
  headers = [42, 43, 44].map(page => "{page}   Introduction")
  document = stripped(["3. Introduction|**"] + headers.map(top => "{top}|**"))
  expect removed(document)[0] == "3. Introduction"
}
