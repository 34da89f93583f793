// Reads the edge lines in passes. Some can only be made out from the pages around them, so each
// pass corrects the reading that the last one left.
import ./misread
import ./options { Options }
import ./stamp { Stamps }
import ./supplement
import ./survey { Survey }

// Returns the lines as they were printed, and the serial stamps among them if there are any.
pub fn read_edges(pages: [List<Text>], options: Options) -> (Survey, Stamps?) {
  claim never panics
  claim result.0.options == options and result.0.is_of(pages)
  claim if result.1 is some(found) { found.unstamped.fits(pages) }

  // 1. Each line is read by itself, which takes "S7" for 57.
  var survey = Survey(pages, options)

  // 2. Such a letter becomes a section where nearby pages have it too. This comes before mending,
  // so that S7 and S9 can predict a misread S8.
  lettered = supplement.find(survey)
  survey.correct(pages, lettered)

  // 3. Stamps are found before mending too, since one can move a misread number from its place.
  stamps = stamp.find(pages, survey)

  // 4. A misread number is mended if it stands where nearby pages have theirs, either with the
  // stamps or without them.
  var mends = misread.find(pages, survey)
  if stamps is some(found) {
    for place, mend in misread.find(pages, found.unstamped) { mends[place] = mend }
  }

  if mends.is_empty() { return (survey, stamps) }
  survey.correct(pages, lettered, mends)

  // 5. Stamps are left out afresh, since page numbers are sought in the unstamped survey, and it
  // has to have the mended lines too.
  mended_stamps = stamp.find(pages, survey)
  (survey, mended_stamps)
}
