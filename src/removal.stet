// The one place where lines are removed. Other modules only propose lines, and this one holds each
// to the rule, so no change to their guesswork can remove a line that the rule protects.
import ./edge_line { EdgeLine }
import ./keeping { is_named, must_stay }
import ./lettering
import ./likeness
import ./options { Options }
import ./page { Page }
import ./pattern { Pattern }
import ./resemblance { ink_of }
import ./selection { Selection }
import ./survey { Survey }
import ./zone { Edge, is_in_zone, is_near_edge }

// A line may be removed only if it's in an edge zone, the user doesn't keep it, and its pattern
// recurs on enough nearby pages.
pub spec fn is_removable(
  pages: [List<Text>],
  at: Size,
  index: Size,
  edge: Edge,
  options: Options,
) -> Bool {
  at < pages.size
    and is_in_zone(pages[at], index, edge, options)
    and not must_stay(pages, at, index, options)
    and 1 + range_list(0, pages.size).count(other => recurs_on(pages, at, index, other, options))
      >= options.min_pages
}

spec fn recurs_on(
  pages: [List<Text>],
  at: Size,
  index: Size,
  other: Int,
  options: Options,
) -> Bool {
  at < pages.size
    and index < pages[at].size
    and 0 <= other < pages.size
    and options.are_nearby(at, other)
    and any row in 0..pages[other].size {
      is_near_edge(pages[other], row, options)
        and not is_named(options.keep_always, pages[other][row])
        and share_a_pattern(pages[at][index], pages[other][row], other - at, options)
    }
}

spec fn share_a_pattern(line: Str, other: Str, distance: Int, options: Options) -> Bool {
  resemblance.looks_the_same(ink_of(line), ink_of(other), options.max_errors)
    or any a: Pattern, b: Pattern {
      a.is_of(line)
        and b.is_of(other)
        and (resemblance.recurs_as(a.symbols, b.symbols, distance, options.max_errors)
          or resemblance.reads_the_same_in_letters(
            a.symbols, b.symbols, distance, options.max_errors,
          ))
    }
}

pub fn remove(pages: [List<Text>], at: Size, survey: Survey, proposed: Selection) -> Page {
  proved require at < pages.size and survey.is_of(pages)
  claim result.is_split_of(pages[at])
  claim every line in result.removed {
    is_removable(pages, at, line.index, line.edge, survey.options)
  }

  var removals = List<Edge?>.filled(pages[at].size, none)
  for line in survey.pages[at] {
    invariant every index in 0..removals.size {
      if removals[index] is some(edge) { is_removable(pages, at, index, edge, survey.options) }
    }

    if line.kept is not none { continue }
    if proposed.has(line) and recurs(pages, survey, line) { removals[line.index] = line.edge }
  }

  page.split(pages[at], removals)
}

fn recurs(pages: [List<Text>], survey: Survey, line: EdgeLine) -> Bool {
  proved require survey.is_of(pages) and line.is_from(pages, survey.options) and line.kept is none
  claim if result {
    is_removable(pages, line.page, line.index, line.edge, survey.options)
  }

  prove every page in 0..pages.size {
    if survey.options.are_nearby(line.page, page)
        and survey.pages[page].any(other => are_alike(line, other, survey.options)) {
      recurs_on(pages, line.page, line.index, page, survey.options)
    }
  }

  sharing = survey.neighbors_with(line.page, other => are_alike(line, other, survey.options))
  survey.is_enough(sharing.size)
}

fn are_alike(line: EdgeLine, other: EdgeLine, options: Options) -> Bool {
  claim every pages: List<List<Text>> {
    if result
        and line.kept is none
        and line.is_from(pages, options)
        and other.is_from(pages, options) {
      not is_named(options.keep_always, pages[other.page][other.index])
        and share_a_pattern(
          pages[line.page][line.index],
          pages[other.page][other.index],
          other.page - line.page,
          options,
        )
    }
  }

  if other.is_kept_always() { return false }
  distance = other.page - line.page
  likeness.shares_pattern(line.pattern, other.pattern, distance, options.max_errors)
    or likeness.looks_alike(line.ink, other.ink, options.max_errors)
    or lettering.matches(line.pattern, other.pattern, distance, options.max_errors)
}
