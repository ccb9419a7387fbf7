# Notes

## Open questions
- **How coarse is a public location?** The spec only says that it's not exact. The public gets a cell of 0.05°, about 5.5 km a side. A site's name is public, and a name such as "Cerro Blanco summit" can give its place away, which the service can't detect.
- **What is a neighbor?** Here it's a site in the same cell or one that touches it. A distance in kilometers would be more natural, but a reader could work out exact locations from it.
- **Must a chronology date every style?** Here it needn't, since styles are named after chronologies are published, and plain wares may have no date at all. Such finds are reported as undated.

## Rules that must always hold
1. Two sites are never called possible contemporaries unless one chronology, by itself, has them both in the same year.
2. Every find weighs exactly one. None of it is lost, counted twice or put in a century that its style doesn't reach.
3. There is no year zero. 1 BCE is followed by 1 CE, in every length, gap and century.
4. A public reader is never told exactly where a site is, and can't work it out from the answers.
5. A site is never shown as abandoned in a year that one of its finds could date from, and nothing is shown as agreed while a compared chronology doesn't support it.
6. A chronology that I cite never changes.
7. Only field workers enter the evidence, and only researchers publish chronologies.
