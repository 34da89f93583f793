fn lead_in(line: Str) -> Lead? { lead_of(line.char_list()) }

test lead_in {
  "CHAPTER 3"      => Lead { kind: :chapter, word_end: 7, end: 8 }
  "[Table: S.1]"   => Lead { kind: :caption, word_end: 6, end: 8 }
  "Figurel"        => Lead { kind: :caption, word_end: 6, end: 6 }
  "The Question 3" => none
  "---"            => none
}
