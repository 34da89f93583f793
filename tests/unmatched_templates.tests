import runninghead { Options }
import ./helpers { cited, invoices, prose, removed, stripped }

test "a line in both lists is kept always, and the templates that did nothing are listed" {
  options = Options { keep_always: ["Invoice #", "Total*"], keep_once: ["Invoice*", "acme*"] }
  document = stripped(invoices(), options)
  expect removed(document) == List.filled(5, "Acme Corporation|Page 1 of 1")
  expect cited(document) == "? ? ? ? ?"
  expect document.unmatched_templates == ["Total*", "acme*"]
}

test "a template that matches only outside the zones is listed, and so is an empty one" {
  template: Text = each(prose(3), "")
  document = stripped(invoices() + ["|**"], Options { keep_always: [template] })
  expect document.text.lines().has(template)
  expect document.unmatched_templates == [template]
}

test "a template that matches an edge line isn't listed, even if the line would stay anyway" {
  options = Options { keep_always: [prose(0)], keep_once: [prose(-5)] }
  expect stripped(invoices(), options).unmatched_templates.is_empty()
}

test "templates are listed as they were written, as often as they were given" {
  options = Options { keep_once: ["a", `\#`], keep_always: [" z   # ", "a", "a"] }
  document = stripped(invoices()[..each(0, 5)], options)
  expect document.unmatched_templates == [" z   # ", "a", "a", "a", `\#`]
}
