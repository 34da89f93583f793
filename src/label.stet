// Says what each page is called in print.
import ./folio { Folio }

pub type Label =
  // The page has this number on it, such as 17, xiv or A-3.
  | printed(Text)
  | unknown

pub fn label_of(folios: [Folio?], at: Size) -> Label {
  if folios[at] is some(found) { :printed(found.number().text()) } else { :unknown }
}
