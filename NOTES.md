# Notes

## Open questions
- **When do two chronologies show the same abandonment?** Here it's when the same styles lie on each side of it. So if both have a site empty from 201 to 400, but one leaves a later style undated, that gap is listed twice, as `unopposed` and as `agreed`. If they put one style on opposite sides of it, it's listed twice as `disputed`, though the years are the same. Matching gaps by their years would list it once, but would dispute a break that rivals merely date differently.
- **Should undated finds weaken a verdict?** Here a style that no compared chronology dates is ignored, and the reply doesn't say so. Two sites that share such a ware can be `rejected`, and an abandonment can be `agreed` though most of the site's finds are undated. The reply could count those finds, or the answer could be `unknown`, but one plain ware would then leave a site's questions open for good.
- **How coarse is a public location?** The spec only says that it's not exact. The public gets a cell of 0.05°, about 5.5 km a side. A site's name is public, and a name such as "Cerro Blanco summit" can give its place away, which the service can't detect. Nor does it hide a correction that moves a site into the next cell, which hints that the site is near that edge. It could keep showing the first cell, which would then not contain the site.
- **What is a neighbor?** Here it's a site in the same cell or one that touches it. A distance in kilometers would be more natural, but a reader could work out exact locations from it.
- **Must a chronology date every style?** Here it needn't, since styles are named after chronologies are published, and plain wares may have no date at all. Such finds are reported as undated.
- **Can a style be corrected?** Here it can't be renamed, merged or removed, since a published chronology refers to it. So finds under a misspelled style stay undated until each is removed and entered again.

## Rules that must always hold
1. Two sites are never called possible contemporaries unless one chronology, by itself, has them both in the same year.
2. Every find weighs exactly one. None of it is lost, counted twice or put in a century that its style doesn't reach.
3. There is no year zero. 1 BCE is followed by 1 CE, in every length, gap and century.
4. A public reader is never told exactly where a site is, and can't work it out from the answers.
5. A site is never shown as abandoned in a year that one of its finds could date from, and nothing is shown as agreed while a compared chronology doesn't support it.
6. A chronology that I cite never changes.
7. Only field workers enter the evidence, and only researchers publish chronologies.

## Other rules
- A find is one entry of one style, and weighs one however many sherds it has. Its weight is spread evenly over its span's years, and is given to six places. Its running total is rounded down at the end of each century, so thirds are 0.333333, 0.333333 and 0.333334.
- Undated finds add nothing to a site's periods, so a gap is only as sure as the site's `undated_finds` is small.
- An abandonment is a gap of at least one year between two of a site's periods. The years before the first period and after the last aren't one.
- Across chronologies, an abandonment is known by the styles before and after it. A rival says yes if it dates them all and has a gap between the two groups. It says no if it dates some of each group and has no such gap.
- A chronology says no to an overlap only if it dates something at both sites, and dates every style there that any compared chronology does.
- A summary runs from the first century that a find reaches to the last, including the empty ones between.
- A revision of a chronology is published under a new name. A withdrawn one can still be read and chosen, and can't be restored.
- Names of styles, sites and chronologies are unique whatever their case, their kind of spaces, any invisible characters and how their accents were typed. An accent itself counts, so "Virú" and "Viru" are two names. Twins that an older build or an import stored are kept. A style can't be renamed or removed.
- Any field worker may correct or remove any site or find, but a site can't be removed while it has finds. `PUT` replaces a site's notes too.
- Years run from -20000 to 20000. A location is in degrees, with up to six places. Neighbors aren't found across longitude 180.
- A chronology has up to 200 styles, and a comparison up to 20 chronologies. If more than 20 are current, the reader has to choose.
- A name has up to 200 characters, a source 2,000 and notes 5,000. One address gets 30 valley summaries a minute.
