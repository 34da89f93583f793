// A table's cell that seems to count up with the pages is outweighed by the real page number.
import random
import runninghead { Options }
import ./helpers { cited, removed, stripped, without_prose }

fn report_headers(pages: Size) -> List<Text> {
  List.filled_by(pages, at => "Annual Report   {at + 40}")
}

// Ends each page with its cell, or with prose where that's a _.
fn with_cells(headers: [Text], cells: Str) -> List<Text> {
  feet = cells.words().map(cell => if cell == "_" { "" } else { "|{cell}" })
  List.filled_by(headers.size, at => "{headers[at]}|**{feet[at]}")
}

test "a table's cells stay, and the headers give the labels" {
  document = stripped(with_cells(report_headers(8), "12 70 33 15 91 17 28 54"))
  expect removed(document) == report_headers(8)
  expect cited(document) == "40 41 42 43 44 45 46 47"
}

test "a letter in a report loses its own numbers, and is cited by the report's" {
  sketches = with_cells(report_headers(9), "_ _ _ 1 2 3 _ _ _")
  document = stripped(sketches)
  expect removed(document) == without_prose(sketches)
  expect cited(document) == "40 41 42 43 44 45 46 47 48"
}

// Counts the nearby pages whose cell has gone up by `step` for each page, with the page itself.
fn pages_in_step(cells: [Int], at: Size, step: Int) -> Int {
  List
    .filled_by(cells.size, other => other)
    .count(other => (other - at).abs() <= 8 and cells[other] == cells[at] + (other - at) * step)
}

fn counts_up_through(cells: [Int], at: Size, pages: Size) -> Bool {
  for first in max(at - pages + 1, 0)..=min(at, cells.size - pages) {
    if List.filled_by(pages, offset => cells[first] + offset) == cells[first..first + pages] {
      return true
    }
  }

  false
}

// The forms take turns, so some of these are left and right headers.
const layouts: List<Text> = [
  "Annual Report   #|**|@",
  "#   Ports|**|@,Tides   #|**|@",
  "@|**|Page #",
  "**|@|- # -",
]

test "drawn cells are cited or lost only as the rule allows" (seed: u32) {
  var rng = random.new(seed)
  forms = layouts[rng.below(layouts.size)].split(',').list()
  (min_pages, most) = (2 + rng.below(2), 4 + rng.below(16))
  cells = List.filled_by(6 + rng.below(20), _ => 1 + rng.below(most))
  sketches = List.filled_by(cells.size, at => {
    forms[at % forms.size].replace("#", "{at + 40}").replace("@", "{cells[at]}")
  })

  document = stripped(sketches, Options { min_pages })
  for at, cell in cells {
    nearby = min(at + 8, cells.size - 1) - max(at - 8, 0) + 1
    if nearby < 2 * pages_in_step(cells, at, 1) { continue }
    expect document.stretches[at].label == :printed("{at + 40}")
    expect document.pages[at].kept.any(line => line.text == "{cell}")
      or counts_up_through(cells, at, min_pages)
      or pages_in_step(cells, at, 0) >= min_pages
  }
}

test "it takes twice as many pages to outweigh a lone number, however that's set" {
  (form, label) = each(("#", "12"), ("-#-", "12"), ("(#)", "12"), ("A-#", "A-12"), ("3.#", "3.12"))
  (pages, is_outweighed) = each((5, false), (6, true))
  cells = [12, 14, 16].map(cell => "{form.replace("#", "{cell}")} _").join(" ")
  document = stripped(with_cells(report_headers(pages), cells))
  expect document.pages[0].removed.size == if is_outweighed { 1 } else { 2 }
  expect document.stretches[0].label == :printed(if is_outweighed { "40" } else { label })
}

test "a page number outweighs a cell in a short chapter, and on an opening page" {
  var sketches = with_cells(
    "Ports 40,Ports 41,Ports 42,Tides 43,Tides 44,Cargo 45".split(',').map(top => copy top),
    "12 _ _ 15 _ _",
  )
  sketches[5] = "**|17|45"
  document = stripped(sketches)
  expect removed(document) == ["Ports 40", "Ports 41", "Ports 42", "Tides 43", "Tides 44", "45"]
  expect cited(document) == "40 41 42 43 44 45"
}

test "stamps, pointers and captions' numbers outweigh nothing" {
  rival = each("ACME0005#", "0005#", "2026-01-#", "Continued on page #", "Table S.#", "Chapter #")
  sketches = List.filled_by(9, at => "{rival.replace("#", "{at + 10}")}|**|{at % 3 + 1}")
  expect cited(stripped(sketches)) == "1 2 3 1 2 3 1 2 3"
}

test "nor do numbers that are the same on every page" {
  sketches = List.filled_by(9, at => "Year 4 5 6 7 8 9 10 11 12|**|{at % 3 + 1}")
  expect cited(stripped(sketches)) == "1 2 3 1 2 3 1 2 3"
}

test "a number beside the word Page isn't alone, so it isn't outweighed" {
  sketches = List.filled_by(9, at => "Annual Report   {at + 40}|**|Page {at % 3 + 1}")
  expect cited(stripped(sketches)) == "1 2 3 1 2 3 1 2 3"
}

test "a lone page number counts the pages that set it another way" {
  own = "@|**|#,@|**|#,@|**|#,@|**|Ports #,@|**|Ports #,@|**|Ports #".split(',').list()
  sketches = List.filled_by(6, at => own[at].replace("@", "Day {at + 3}").replace("#", "{at + 40}"))
  expect cited(stripped(sketches)).starts_with("40 41 42 ")
}

test "cells that count up stay if they were never going to be labels" {
  sketches = with_cells(List.filled_by(9, at => "Page {at + 40}"), "_ _ _ 1 2 3 _ _ _")
  expect stripped(sketches).pages.all(page => page.removed.size == 1)
}
