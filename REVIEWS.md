# Reviews

## 2027-01-07, at 3bb6444
One small bug, in names. No wrong date, weight or verdict, lost data, panic or leaked location was found.

### What was tried
All of it was over HTTP, on `stet run`.
- Periods, gaps, abandonments, neighbors, centuries and their pages, against a separate model made of sets of years. It had over 700 sites, and 24 choices among 12 partial chronologies with spans around year 1 and the ends of centuries, with `min_finds`, `min_years` and `verdict`. Every answer matched, and the weights added up.
- Odd names, bodies and query values, the longest notes, and locations on the edges of cells.
- A stranger, the wrong role, a revoked token, and another member's `Idempotency-Key`.
- 32 writers at once, a site removed while it got a find, and a site removed between two pages.
- `kill -9` during 2,000 finds, and then a restart and a retry of them all. Each was stored once.
- 10,000 sites of 20 styles each, with a million finds and 20 similar chronologies. No request that ran alone took over 3 seconds.

### Bugs
1. **An invisible control character gets a name past the check for twins.**
   - Input: `POST /styles` with `{"name": "Moche"}`, and then with `{"name": "Moche\u007f"}`. `\u0001` and `\u009d` do the same. So do the sites `Pampa` and `Pampa\u007f`, and the chronologies `Long` and `Long\u007f`.
   - Right answer: the second is refused, as `Moche\u200b` is with 409 `name_taken`. NOTES.md says that names are unique whatever "any invisible characters" they have.
   - What it did: it gave 201 and stored both. Such a character can come with pasted or wrongly decoded text, and a twin style can't be merged or removed.

### For the owner to decide
README.md or NOTES.md already names or allows each of these. They were tried, and could hurt a user.
1. **A site's name can give its place away.** A site named `Huaca -8.134900, -78.990800` is accepted, and `GET /sites` shows that name to anyone.
2. **One stray can still make a dispute after it's set aside.** This is the open question in NOTES.md. A site has two finds of Salinar (-50 to 50), two of Wari (601 to 700) and one of Gallinazo, which A dates 201 to 300 and B 51 to 600. With `min_finds=2`, Salinar before Wari is `disputed`: A says yes for 51 to 200 and 301 to 600, and B says no. By TICKET.md, where gaps "follow from the periods that are left", it would be `agreed` for 51 to 600.
3. **One publication can hide disputes from the default comparison.** Two sites with plain ware had a `disputed` overlap. Adding a chronology that dates only that ware made it `unopposed`, though neither of the others had changed. You chose this in TICKET.md.
4. **A firm verdict can rest on very few of the finds.** Two sites that each have 50 finds of the same undated ware were `rejected` as contemporaries on their three dated finds. Only `ignored_finds` 100 warns of it.
5. **A mistaken style stays for good, and is easy to make.** `Q'eya` and `Q’eya` are two styles, as are `PV23-1` with a plain hyphen and with a no-break one. A name that's just `\u200b` is accepted too, and looks blank.
6. **Correcting a site can erase its notes.** A `PUT /sites/:id` with just `name` and `location` got 200 and emptied them. No earlier version is kept.
7. **The largest comparisons are refused.** These chronologies scattered 200 styles over all 400 centuries. With 200 styles at just 110 of the sites, a full page of `/valley/abandonments` got 507 under five chronologies, and a search by `?verdict=` got 504 under 20. With 200 styles at all 10,000 sites, `/valley/centuries` got 504 under 20, and it has no pages.
8. **The valley's lists have no limit on calls.** A stranger sent 64 searches of `/valley/abandonments?verdict=rejected` at once, on 10,000 sites under 20 chronologies, and 48 got 504 after 30 seconds. Finds were still entered in under 0.1 seconds.
