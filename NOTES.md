# Notes

## Open questions
- **Should `-10.1349/-77.9908` be refused in a name or a source?** Here it isn't, since a DOI "runs from `10.`, some digits and a slash", whatever comes before that. It only matters for sites between 10° and 11° of latitude, as some in Peru are. If a DOI couldn't follow a minus sign, that would be refused, but so would `doi-10.1017/laq`.
- **Should a rival that fills the years of just one yes say no?** Here it has to fill those of every yes, as the ticket says. So one more chronology can end a dispute. If A has Pampa abandoned from 51 to 600 and B dates just Moche to those years, the entry is `disputed`. Add one that has it abandoned from 50 to 600, and B says `unknown`, so it's `unopposed`. Rule 13 is read as being about one comparison, and so allows that.

## Rules that must always hold
1. Two sites are never called possible contemporaries unless one chronology, by itself, has them both in the same year.
2. Every find weighs exactly one. None of it is lost, counted twice or put in a century that its style doesn't reach.
3. There is no year zero. 1 BCE is followed by 1 CE, in every length, gap and century.
4. A public reader is never told exactly where a site is, and can't work it out from the answers.
5. A site is never shown as abandoned in a year that one of its finds could date from, and nothing is shown as agreed while a compared chronology doesn't support it.
6. A chronology that I cite never changes.
7. Only field workers enter the evidence, and only researchers publish chronologies.
8. Every gap under every compared chronology is in a listed abandonment, and no listed entry covers another.
9. A year is in `empty_under_all` exactly if there's a chronology to compare and each of them, by itself, has the site in a gap that year.
10. `ignored_finds` counts exactly the finds that no compared chronology dates, and changes no answer or verdict.
11. In every century, each site is counted under exactly one verdict, and each count is the number of sites that the century's list gives for it.
12. A chronology says yes to a site in a century by its own dates alone. With `min_years` 1, its `sites` and `weight` are exactly those of its own summary.
13. No dispute is hidden. Only a disputed entry can cover a disputed one, and a site has a style at issue in a century exactly if it's disputed there.
14. Without `min_finds`, or with 1, no find is set aside, and `stray_finds` is 0.
15. Raising `min_finds` never adds a year to a site's periods, and never changes a weight.
16. A site's notes only change when I send notes.
17. Whatever is already stored still reads as it did, even a name or source that would now be refused.

## Other rules
- A find is one entry of one style, and weighs one however many sherds it has. Its weight is spread evenly over its span's years, and is given to six places. Its running total is rounded down at the end of each century, so thirds are 0.333333, 0.333333 and 0.333334.
- A chronology may leave styles undated. Their finds add nothing to a site's periods, so a gap is only as sure as the site's `undated_finds` is small.
- A style is a stray at a site if it has fewer than `min_finds` finds there, whether or not it's dated. It adds nothing to the site's periods, and is in neither group of an abandonment. The years that only it could date from are in neither a period nor a gap, even where that leaves a dispute. Its finds count in `stray_finds`, and still in every other count and weight.
- An abandonment is a gap of at least one year between two of a site's periods, in which none of its finds could have been made, not even a stray. The years before the first period and after the last aren't one.
- Across chronologies, an abandonment is known by the styles before and after it. A rival says yes if it dates them all and has a gap between the two groups. It says no if it dates some of each group and has no such gap. One that dates no style of one group says no if it puts every year of the entry's yeses in the span of one of the site's finds, strays included.
- An abandonment is left out if another covers it. That one has each of its gaps under the same chronology, a yes or a no from every chronology that gives it either, and a no from every chronology that gives it a no. So some gaps are listed twice. The entries that stay are in the order of the first chronology that shows each, and then of their years.
- The spans of `empty_under_all` come earliest first, and each is as long as it can be.
- For an overlap or a neighbor, `ignored_finds` counts both sites' finds together. With no chronologies to compare, it counts every find.
- A chronology says no to an overlap only if it dates something at both sites, and dates every style there that any compared chronology does.
- A chronology says yes to a site in a century if its periods have at least `min_years` different years there, consecutive or not. Otherwise it says no on the same terms as for an overlap. So a site with no dated finds is `unknown` in every century.
- A site's style is at issue in a century if a chronology that says yes gives it a year of that century which one that says no doesn't give it.
- The valley's comparison runs from the first century that a find reaches under any compared chronology to the last. `min_years` changes neither those centuries nor their weights.
- In the valley's two lists, every page but the last is full, and a page only has a `next` if another site follows. `?verdict=` keeps a site's other abandonments beside those that match.
- An unknown option is refused even if it's empty, and before a bad value or a missing row is. The routes that need a token, and `/healthz`, ignore one.
- The public sees a site's name, and its cell of 0.05°. A corrected site shows the cell that it's now in.
- A neighbor is a site in the same cell or one that touches it, unless the reader asks for more cells or fewer. It never goes by distance.
- A summary runs from the first century that a find reaches to the last, including the empty ones between.
- A revision of a chronology is published under a new name. A withdrawn one can still be read and chosen, and can't be restored.
- An accent counts in a name, so "Virú" and "Viru" are two names. Twins that an older build or an import stored are kept.
- The control characters are U+0000 to U+001F, which includes a tab, and U+007F to U+009F. In a name that's already stored, one counts as a space or as invisible, so `Moche\u007f` keeps `Moche` from being added.
- A site whose stored name would now be refused has to be given another when it's corrected. An account's name isn't public, so only its length and the spaces at its ends are checked.
- A style can't be renamed, merged or removed. So finds under a misspelled style stay undated until each is removed and entered again.
- Any field worker may correct or remove any site or find, but a site can't be removed while it has finds. A `notes` of `null` gets 400.
- Years run from -20000 to 20000. A location is in degrees, with up to six places. Neighbors aren't found across longitude 180.
- A chronology has up to 200 styles, and a comparison up to 20 chronologies. If more than 20 are current, the reader has to choose.
- A name has up to 200 characters, a source 2,000 and notes 5,000. One address gets 30 valley summaries a minute, counting `/valley/centuries` and each chronology's own together.
