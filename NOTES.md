# Notes

## Rules that must always hold
1. Two sites are never called possible contemporaries unless one chronology, by itself, has them both in the same year.
2. Every find weighs exactly one. None of it is lost, counted twice or put in a century that its style doesn't reach.
3. There is no year zero. 1 BCE is followed by 1 CE, in every length, gap and century.
4. A public reader is never told exactly where a site is, and can't work it out from the answers.
5. A site is never shown as abandoned in a year that one of its finds could date from. Every gap under every compared chronology is in a listed abandonment, and no listed entry covers another. A year is in `empty_under_all` exactly if there's a chronology to compare and each of them, by itself, has the site in a gap that year.
6. Within one comparison, no dispute is hidden. Nothing is shown as agreed while a compared chronology doesn't support it, only a disputed entry can cover a disputed one, and a site has a style at issue in a century exactly if it's disputed there. A comparison of other chronologies, even of just one more, needn't show the same dispute.
7. In every century, each site is counted under exactly one verdict, and each count is the number of sites that the century's list gives for it. A chronology says yes to a site by its own dates alone, and with `min_years` 1, its `sites` and `weight` are exactly those of its own summary.
8. `ignored_finds` counts exactly the finds that no compared chronology dates, and those change no answer or verdict.
9. No find is set aside as a stray, or counted in `stray_finds`, unless `min_finds` is above 1. Raising it never adds a year to a site's periods, and never changes a weight.
10. A published chronology never changes, so that it can be cited.
11. Only field workers enter the evidence, and only researchers publish chronologies.
12. A site's notes only change when notes are sent for it.
13. Whatever is stored reads as it was stored, even a name or source that would be refused if it were sent today.

## Other rules
- A find is one entry of one style, and weighs one however many sherds it has. Its weight is given to six places. Its running total is rounded down at the end of each century, so thirds are 0.333333, 0.333333 and 0.333334.
- A site's abandonments are in the order of the first chronology that shows each, and then of their years.
- `min_years` doesn't change which centuries `/valley/centuries` lists.
- In the valley's two lists, a page only has a `next` if another site follows.
- An unknown option is refused even if it's empty, and before a bad value or a missing row is. The routes that need a token, and `/healthz`, ignore one.
- A neighbor never goes by distance, and isn't found across longitude 180 unless `within` reaches around the world.
- A revision of a chronology is published under a new name. A withdrawn one can still be read and chosen, keeps its name, and can't be restored.
- An accent counts in a name, so "Virú" and "Viru" are two names. Twins that an older build or an import stored are kept.
- The control characters are U+0000 to U+001F, which includes a tab, and U+007F to U+009F. In a name that's already stored, one counts as a space or as invisible, so `Moche\u007f` keeps `Moche` from being added.
- A site whose stored name would now be refused has to be given another when it's corrected. An account's name isn't public, so only its length and the spaces at its ends are checked.
- A style can't be renamed, merged or removed. So finds under a misspelled style stay undated until each is removed and entered again.
- Any field worker may correct or remove any site or find, but a site can't be removed while it has finds. A `notes` of `null` gets 400.
- Years run from -20000 to 20000. A location is in degrees, with up to six places.
- A chronology has up to 200 styles. A name has up to 200 characters, a source 2,000 and notes 5,000.
