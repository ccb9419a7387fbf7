# Notes

## Open questions
- **Should an `agreed` entry cover a `disputed` one?** Here it can, since covering asks that a chronology answers both entries, and not that it answers them alike. So two chronologies that put Wari on opposite sides of a gap give two `disputed` entries, but with a third that leaves Wari undated they give one that's `agreed`. A gap that a rival closes can also lose its `disputed` entry, if a third chronology dates so little that it joins that gap to one that they all have. Only the readings' years and `empty_under_all` then show the difference. If a no had to stay a no, those disputes would be kept, and their gaps would be listed twice.

## Rules that must always hold
1. Two sites are never called possible contemporaries unless one chronology, by itself, has them both in the same year.
2. Every find weighs exactly one. None of it is lost, counted twice or put in a century that its style doesn't reach.
3. There is no year zero. 1 BCE is followed by 1 CE, in every length, gap and century.
4. A public reader is never told exactly where a site is, and can't work it out from the answers.
5. A site is never shown as abandoned in a year that one of its finds could date from, and nothing is shown as agreed while a compared chronology doesn't support it.
6. A chronology that I cite never changes.
7. Only field workers enter the evidence, and only researchers publish chronologies.
8. Every gap under every compared chronology is in a listed abandonment, and no listed entry covers another.
9. A year is in `empty_under_all` exactly if there's a chronology to compare and each of them, by itself, has the site in a gap that year.
10. `ignored_finds` counts exactly the finds that no compared chronology dates, and changes no answer or verdict.

## Other rules
- A find is one entry of one style, and weighs one however many sherds it has. Its weight is spread evenly over its span's years, and is given to six places. Its running total is rounded down at the end of each century, so thirds are 0.333333, 0.333333 and 0.333334.
- A chronology may leave styles undated. Their finds add nothing to a site's periods, so a gap is only as sure as the site's `undated_finds` is small.
- An abandonment is a gap of at least one year between two of a site's periods. The years before the first period and after the last aren't one.
- Across chronologies, an abandonment is known by the styles before and after it. A rival says yes if it dates them all and has a gap between the two groups. It says no if it dates some of each group and has no such gap.
- An abandonment is left out if another covers it. That one has each of its gaps under the same chronology, and a yes or a no from every chronology that gives it either. The entries that stay are in the order of the first chronology that shows each, and then of their years.
- The spans of `empty_under_all` come earliest first, and each is as long as it can be.
- For an overlap or a neighbor, `ignored_finds` counts both sites' finds together. With no chronologies to compare, it counts every find.
- A chronology says no to an overlap only if it dates something at both sites, and dates every style there that any compared chronology does.
- The public sees a site's name, and its cell of 0.05°. A corrected site shows the cell that it's now in.
- A neighbor is a site in the same cell or one that touches it, unless the reader asks for more cells or fewer. It never goes by distance.
- A summary runs from the first century that a find reaches to the last, including the empty ones between.
- A revision of a chronology is published under a new name. A withdrawn one can still be read and chosen, and can't be restored.
- Names of styles, sites and chronologies are unique whatever their case, their kind of spaces, any invisible characters and how their accents were typed. An accent itself counts, so "Virú" and "Viru" are two names. Twins that an older build or an import stored are kept.
- A style can't be renamed, merged or removed. So finds under a misspelled style stay undated until each is removed and entered again.
- Any field worker may correct or remove any site or find, but a site can't be removed while it has finds. `PUT` replaces a site's notes too.
- Years run from -20000 to 20000. A location is in degrees, with up to six places. Neighbors aren't found across longitude 180.
- A chronology has up to 200 styles, and a comparison up to 20 chronologies. If more than 20 are current, the reader has to choose.
- A name has up to 200 characters, a source 2,000 and notes 5,000. One address gets 30 valley summaries a minute.
