# Reviews

Each describes the service as it was then. Both reviews' bugs have since been mended. README.md and NOTES.md give today's rules.

## 2027-01-07, at 3bb6444
One small bug, in names. No wrong date, weight or verdict, lost data, panic or leaked location was found.

### What was tried
All of it was over HTTP, on `stet run`.
- Periods, gaps, abandonments, neighbors, centuries and their pages, against a separate model made of sets of years. It had over 700 sites, and 24 choices among 12 partial chronologies with spans around year 1 and the ends of centuries, with `min_finds`, `min_years` and `verdict`. Every answer matched, and the weights added up.
- Odd names, bodies and query values, the longest notes, and locations on the edges of cells.
- A stranger, the wrong role, a revoked token, and another member's `Idempotency-Key`.
- 32 writers at once, a site removed while it got a find, and a site removed between two pages.
- `kill -9` during 2,000 finds, and then a restart and a retry of them all. Each was stored once.
- 10,000 sites of 20 styles each, with a million finds and 20 similar chronologies. No request that ran alone took over 3 seconds.

### Bugs
1. **An invisible control character gets a name past the check for twins.**
   - Input: `POST /styles` with `{"name": "Moche"}`, and then with `{"name": "Moche\u007f"}`. `\u0001` and `\u009d` do the same. So do the sites `Pampa` and `Pampa\u007f`, and the chronologies `Long` and `Long\u007f`.
   - Right answer: the second is refused, as `Moche\u200b` is with 409 `name_taken`. NOTES.md says that names are unique whatever "any invisible characters" they have.
   - What it did: it gave 201 and stored both. Such a character can come with pasted or wrongly decoded text, and a twin style can't be merged or removed.

### For the owner to decide
README.md or NOTES.md already names or allows each of these. They were tried, and could hurt a user.
1. **A site's name can give its place away.** A site named `Huaca -8.134900, -78.990800` is accepted, and `GET /sites` shows that name to anyone.
2. **One stray can still make a dispute after it's set aside.** This is the open question in NOTES.md. A site has two finds of Salinar (-50 to 50), two of Wari (601 to 700) and one of Gallinazo, which A dates 201 to 300 and B 51 to 600. With `min_finds=2`, Salinar before Wari is `disputed`: A says yes for 51 to 200 and 301 to 600, and B says no. By TICKET.md, where gaps "follow from the periods that are left", it would be `agreed` for 51 to 600.
3. **One publication can hide disputes from the default comparison.** Two sites with plain ware had a `disputed` overlap. Adding a chronology that dates only that ware made it `unopposed`, though neither of the others had changed. You chose this in TICKET.md.
4. **A firm verdict can rest on very few of the finds.** Two sites that each have 50 finds of the same undated ware were `rejected` as contemporaries on their three dated finds. Only `ignored_finds` 100 warns of it.
5. **A mistaken style stays for good, and is easy to make.** `Q'eya` and `Q’eya` are two styles, as are `PV23-1` with a plain hyphen and with a no-break one. A name that's just `\u200b` is accepted too, and looks blank.
6. **Correcting a site can erase its notes.** A `PUT /sites/:id` with just `name` and `location` got 200 and emptied them. No earlier version is kept.
7. **The largest comparisons are refused.** These chronologies scattered 200 styles over all 400 centuries. With 200 styles at just 110 of the sites, a full page of `/valley/abandonments` got 507 under five chronologies, and a search by `?verdict=` got 504 under 20. With 200 styles at all 10,000 sites, `/valley/centuries` got 504 under 20, and it has no pages.
8. **The valley's lists have no limit on calls.** A stranger sent 64 searches of `/valley/abandonments?verdict=rejected` at once, on 10,000 sites under 20 chronologies, and 48 got 504 after 30 seconds. Finds were still entered in under 0.1 seconds.

## 2027-01-07, a second review, at 4b5ca7c
One more small bug in names. No lost data, panic or answer against the written rules for dates was found. The code hasn't changed since the review above, so its bug is still open.

### What was tried
This looked where that review didn't, over HTTP, with `stet run` and built copies on its database.
- Two copies on one database, with 12 workers adding sites and competing for names, while a third copy started five times. No name was given twice.
- Database connections cut during 3,000 finds, which were retried with their keys. Each was stored once. Connections were also cut, and queries canceled, during 72 reads of the whole valley. Each got the full answer or 503.
- An upgrade from the first build (6e59650), and then `pg_dump` and `pg_restore`. The data and members' tokens survived both, and a span still couldn't be changed.
- An `Idempotency-Key` sent with another site or body, after a refusal, after a new token, and 16 times at once.
- Other methods, odd paths, one list's `next` on another, other ways to write a coordinate, and more spellings of a name. The logs that were searched had no location.
- A million finds with 400,000 at one site, before and after Postgres updated its statistics. No list or single site took over half a second. Finds were still entered during 30 summaries at once.
- 110 sites of 4,000 styles, under 20 chronologies that each date a different 200. Only a full page of `/valley/abandonments` was refused, with the 507 that's already known.
- README.md's example, which gives the replies that it shows.

### Bugs
1. **An `í` made of a dotless `ı` and an accent gets a name past the check for twins.**
   - Input: `POST /styles` with `{"name": "Chav\u00edn"}`, and then with `{"name": "Chav\u0131\u0301n"}`. Both read "Chavín". Text that's copied from a PDF made with TeX can have the second spelling. Sites and chronologies do the same.
   - Right answer: the second gets 409 `name_taken`, as `Chavi\u0301n` does. NOTES.md says that names are unique no matter "how their accents were typed".
   - What it did: it gave 201 and stored both, and a twin style can't be merged or removed.
   - The earlier review's bug isn't limited to control characters either. After `Nasca`, both `Nasca\ufffc` (which stands for a picture in pasted text) and `Nasca\u2800` (a blank) got 201.

### For the owner to decide
README.md or NOTES.md names or allows each of these. They were tried, could hurt a user, and aren't in the list above.
1. **An abandonment can rest on finds that its chronology doesn't date, and the comparison doesn't say so.** A site has two finds of Salinar, 50 of Moche and two of Wari. A dates just Salinar (-50 to 50) and Wari (601 to 700), so it says yes to an abandonment for 51 to 600, though it says `unknown` of the same site in century 3. In each case below, `ignored_finds` is 0, and the 50 finds only show as undated in A's own view of the site.
   - Beside a chronology that dates just Moche, 51 to 600, the abandonment is `unopposed`. Yet that one has the site inhabited in all of those years.
   - Beside one that has A's dates and also Moche from 52 to 600, it's `agreed`, with gaps of 550 years and of one year.
2. **A small correction can give a site's place away.** Moving a site 3 metres, from -8.100010, -79.000010 to -8.099990, -78.999990, moved its public area diagonally. A reader who saw both areas, and guesses that the correction was small, can place it at the corner that they share. NOTES.md says that a corrected site shows its new cell, but its rule 4 says that a place can't be worked out.
3. **A location in a chronology's `source` is public for good.** Researchers can read exact locations, and README.md only warns about a site's name. The source `C14 from Pampa, -8.134900, -78.990800` was still shown to anyone after an admin withdrew the chronology. No route can change it, and the database refuses an `update` too.
4. **A misspelled option is ignored without warning.** An abandonment that's `agreed` with `?chronology=1` was `disputed` with `?chronology_id=1` or `?chronology[]=1`, which compare every chronology. `?min_find=2` sets nothing aside. Nor does `min_finds` on an overlap or a summary, as TICKET.md asks, and the reply doesn't say so.
5. **Removing and withdrawing can't be undone.** One field worker removed another's find, and no route can show it again. A chronology that's withdrawn by mistake can't be published again under its cited name, which gets 409.
6. **Rounding adds up over many finds.** With 3,000 finds dated -150 to 150, centuries -1 and 1 weigh 1000.002 and 999.999, where each is exactly 1,000. The total is right, but equal centuries look unequal, and not all six places can be trusted.
