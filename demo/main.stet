// Reads a document whose pages end in form feeds, as pdftotext writes them. Each line of the body
// goes to standard output after its page's label, and each removed line to standard error.
import io
import runninghead

fn pages_in(text: Str) -> List<List<Text>> {
  text.trim_suffix("\u{c}").split('\u{c}').map(page => page.lines().map(line => copy line))
}

fn main() -> u8 {
  text = io.read_stdin().into_text() else return io.report(1, "the input isn't UTF-8")
  document = runninghead.strip(pages_in(text))
  for stretch in document.stretches {
    page = document.pages[stretch.page]
    for line in page.kept { Console.print("{stretch.label}\t{line.text}") }
    for line in page.removed { io.print_error("removed from {stretch.label}: {line.text}") }
  }

  0
}
