// Prints a page number beside a rival, which is some other number that advances with the pages.
import ./helpers { stripped }

type Style = bare | dashed | named | named_after | out_of | titled | mirrored
type Rival = stamp | bare_stamp | date_stamp | next_page | last_page | date | question | exercise
type Place = other_edge | outer_line | inner_line | before | after

fn folio(style: Style, page: Int) -> Text {
  match style {
    :bare => "{page}"
    :dashed => "- {page} -"
    :named => "Statement of account for the year, Page {page}"
    :named_after => "{page} / Page"
    :out_of => "PAGE NO. {page} OF 400"
    :titled => "Ports of the Northern World {page}"
    :mirrored => if page % 2 == 0 { "{page} Ports of the World" } else { "Strong Tides {page}" }
  }
}

fn rival_line(rival: Rival, page: Int) -> Text {
  match rival {
    :stamp => "ACME{(page + 500).zero_pad(6)}"
    :bare_stamp => (page + 500).zero_pad(8)
    :date_stamp => "2026-01-{page + 3}"
    :next_page => "Continued on page {page + 1}"
    :last_page => "(BROUGHT FORWARD FROM PAGE {page - 1})"
    :date => "Day {page + 3}, 2026"
    :question => "Question {page + 2} fills the page below"
    :exercise => "Exercise {page + 2} fills the page below"
  }
}

fn sketch(own: Str, other: Str, place: Place) -> Text {
  match place {
    :other_edge => "{own}|*|{other}"
    :outer_line => "*|{own}|{other}"
    :inner_line => "{own}|{other}|*"
    :before => "*|{other}    {own}"
    :after => "{own}    {other}|*"
  }
}

test "a page's own number beats a rival, wherever the two stand" {
  (style, rival, place) = (each(Style.all), each(Rival.all), each(Place.all))

  // Nothing tells a date or a question's number from a page number that's just beside a title.
  is_plain =
    style is :titled | :mirrored or (place is :before | :after and style is :dashed | :named_after)
  if is_plain and rival is :date | :question | :exercise { return }

  numbers = List.filled_by(10, at => 7 + at)
  document =
    stripped(numbers.map(page => sketch(folio(style, page), rival_line(rival, page), place)))
  expect document.stretches.map(each => "{each.label}") == numbers.map(page => "{page}")
}

test "a pointer to another page is removed, but is never a label" {
  rival: Rival = each(:next_page, :last_page)
  document = stripped(List.filled_by(5, at => "*|{rival_line(rival, 7 + at)}"))
  expect document.pages.all(page => page.removed.size == 1)
  expect document.stretches.all(each => each.label is :unknown)
}
