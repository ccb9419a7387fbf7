# Which Villages Existed Together

This is an HTTP service, on Postgres, for a pottery survey whose specialists disagree about dates. Field workers enter sites and the pottery that's found at them. Researchers publish *chronologies*, each of which gives pottery styles their spans of years. Anyone can then read when each site may have been inhabited, how settlement changed by century, and which abandonments and overlaps depend on the chronology. The public sees a site's area, about 5.5 km a side, and never its exact location.

## Running it
The service needs Postgres 14 or later, and creates its own tables. These commands build it and run it in the background at http://127.0.0.1:8080, on a development database unless DATABASE_URL names one:

    stet build
    export ADMIN_TOKEN=$(openssl rand -hex 16)
    kit/bin/with-database tmp/main &

It prints `ready 8080` once it's listening, and `kill $!` stops it. HOST and PORT say where it listens, and HOSTS lists the names that it answers to.

## An example
This enters two sites and two chronologies, and asks whether the sites existed together. Run it in the same shell, once the service is ready and while its database is still empty:

    api=127.0.0.1:8080
    post() { curl -s "$api$2" -H "Authorization: Bearer $1" --json "$3"; echo; }
    token() { post "$ADMIN_TOKEN" "/accounts/$1/token" '' | cut -d'"' -f4; }

    post "$ADMIN_TOKEN" /accounts '{"name": "Ana", "role": "field_worker"}'
    post "$ADMIN_TOKEN" /accounts '{"name": "Rosa", "role": "researcher"}'
    ana=$(token 2) rosa=$(token 3)

    post "$ana" /styles '{"name": "Moche"}'
    post "$ana" /styles '{"name": "Wari"}'
    post "$ana" /sites '{"name": "Pampa", "location": {"latitude": -8.1349, "longitude": -78.9908}}'
    post "$ana" /sites '{"name": "Cerro", "location": {"latitude": -8.0912, "longitude": -78.9631}}'
    post "$ana" /sites/1/finds '{"style_id": 1}'
    post "$ana" /sites/2/finds '{"style_id": 2}'

    post "$rosa" /chronologies '{"name": "Long", "styles": [
      {"style_id": 1, "years": {"first": 101, "last": 800}},
      {"style_id": 2, "years": {"first": 751, "last": 950}}]}'
    post "$rosa" /chronologies '{"name": "Short", "styles": [
      {"style_id": 1, "years": {"first": 201, "last": 600}},
      {"style_id": 2, "years": {"first": 701, "last": 900}}]}'

    curl -s $api/sites/1/overlap/2

Pampa and Cerro could have existed together under the long chronology, but not under the short one:

    {"site":{"id":2,"name":"Cerro","area":{"south":-8.10,"west":-79.00,"north":-8.05,"east":-78.95}},
     "verdict":"disputed",
     "ignored_finds":0,
     "readings":[{"chronology_id":1,"answer":"yes","years":[{"first":751,"last":800}]},
                 {"chronology_id":2,"answer":"no","years":[]}]}

Each chronology's own answer is a *reading*, and the `verdict` sums the readings up. To see what depends on the chronology across the whole valley, start with its centuries:

    curl -s $api/valley/centuries

The reply lists centuries 2 to 10. In century 8, both chronologies have one site inhabited, and they dispute the other because of Moche's dates:

    {"century":8,"years":{"first":701,"last":800},
     "verdicts":{"agreed":1,"disputed":1,"unopposed":0,"rejected":0,"unknown":0},
     "readings":[{"chronology_id":1,"sites":2,"weight":0.392858},
                 {"chronology_id":2,"sites":1,"weight":0.500000}],
     "styles_at_issue":[{"style_id":1,"sites":1}]}

Then ask which site that is:

    curl -s "$api/valley/centuries/8?verdict=disputed"

    {"items":[{"site":{"id":1,"name":"Pampa","area":{"south":-8.15,"west":-79.00,"north":-8.10,"east":-78.95}},
               "verdict":"disputed",
               "ignored_finds":0,
               "readings":[{"chronology_id":1,"answer":"yes","years":[{"first":701,"last":800}]},
                           {"chronology_id":2,"answer":"no","years":[]}],
               "styles_at_issue":[1]}]}

If Wari is found at Pampa too, the short chronology leaves a gap between its two styles:

    post "$ana" /sites/1/finds '{"style_id": 2}'
    curl -s $api/sites/1/abandonments

So Pampa was abandoned from 601 to 700 under the short chronology, and never under the long one:

    {"site":{"id":1,"name":"Pampa","area":{"south":-8.15,"west":-79.00,"north":-8.10,"east":-78.95}},
     "abandonments":[{"between":{"earlier_styles":[1],"later_styles":[2]},
                      "verdict":"disputed",
                      "readings":[{"chronology_id":1,"answer":"no","years":[]},
                                  {"chronology_id":2,"answer":"yes","years":[{"first":601,"last":700}]}]}],
     "ignored_finds":0,
     "undated_by_chronology":[{"chronology_id":1,"finds":0},{"chronology_id":2,"finds":0}],
     "stray_finds":0,
     "empty_under_all":[]}

The first of these finds Pampa among all of the valley's sites. The second only goes by styles that have at least two finds at a site, so it lists nothing:

    curl -s "$api/valley/abandonments?verdict=disputed"
    curl -s "$api/valley/abandonments?min_finds=2"

## The API
Anyone may call the routes that read the survey. Only those under "Entering evidence and publishing" and "Managing accounts" need a token.

### Years, pages and options
Year -1 is 1 BCE, year 1 is 1 CE, and there is no year 0. A span includes its `first` and `last` years. Century 1 is the years 1 to 100, and century -1 is -100 to -1.

A list comes in pages of `items`. Pass its `next` as `?after=` for the following page, and `?limit=` for shorter ones. A `limit` above the list's own size of page gets 400.

| List | Items in a page |
|-|-|
| Styles, sites, a site's finds, chronologies and accounts | 200 |
| The sites of a century or a year, and the valley's abandonments | 100 |
| A site's neighbors | 50 |

A route that anyone may call refuses an option that it doesn't take, with a 400 `unknown_option` whose `field` names it. If there are several, it names the first.

### Looking at the evidence
| GET | For |
|-|-|
| `/styles`, `/sites`, `/sites/:id`, `/sites/:id/finds` | The evidence, without locations or notes |
| `/chronologies`, `/chronologies/:id` | What's been published. The second has the spans, in order of first year, last year and style |

A site's `area` is the *cell* that it's in, on a fixed grid of 0.05°.

### Dating sites under one chronology
A find could date from any year in its style's span. It has a *weight* of one, which is spread evenly over those years. A site's *periods* are the years that its finds could date from, and its *gaps* are the years between one period and the next. A chronology needn't date every style, and finds that it leaves undated add nothing to the periods. So a gap is only as sure as the site's `undated_finds` is small.

| GET | For |
|-|-|
| `/chronologies/:id/finds/:find` | A find's span, and its weight in each century |
| `/chronologies/:id/sites/:site` | A site's periods and gaps, and its weight in each century |
| `/chronologies/:id/centuries` | The chronology's *summary* of the valley: each century's number of sites, and its weight of finds |
| `/chronologies/:id/centuries/:century` | That century's sites, with their years and weights in it. They needn't share a year |
| `/chronologies/:id/years/:year` | The sites that could all have been inhabited in that year |

### Comparing chronologies
The routes for overlaps, neighbors and abandonments, and those under `/valley`, put one question to several chronologies. They compare all that haven't been withdrawn, or those in `?chronology=1&chronology=2`. A comparison has up to 20, so if more than that are current, you have to choose.

Each chronology gives a *reading*, whose answer is `yes`, `no`, or `unknown` if it doesn't date enough of the styles to say. A yes comes with its `years`. The *verdict* sums up the readings:

| Verdict | The chronologies' answers |
|-|-|
| `agreed` | All say yes, though maybe for different years |
| `disputed` | Some say yes and some no, so it depends on the chronology |
| `unopposed` | Some say yes, and the rest can't say |
| `rejected` | All say no |
| `unknown` | None says yes, and some can't say, or there are no chronologies |

Finds whose style no compared chronology dates count for nothing in a verdict. `ignored_finds`, beside `abandonments` or `verdict`, says how many there are, even if that's 0. For an overlap or a neighbor, it counts both sites' finds together.

A plain ware is a style that chronologies often leave undated. **A chronology that dates a plain ware can turn `disputed` into `unopposed`.** Once a compared chronology dates a ware, one that leaves it undated can't rule out a site that has it, in a century or an overlap. So if A says yes and B no, adding a third that dates the site's plain ware makes B's answer `unknown`. Choose just the other chronologies, with `?chronology=`, to see the dispute again.

### Asking which sites existed together
| GET | For |
|-|-|
| `/sites/:id/overlap/:other` | Whether two sites are possible contemporaries, under each chronology |
| `/sites/:id/neighbors` | The same for each site within one cell of the grid, or `?within=N` cells, from 0 to 7200 |

A chronology says `yes` if its own dates give the two sites a year in common. Otherwise it says `no` if it dates something at both sites, and every style there that any compared chronology dates. If it doesn't, it says `unknown`.

### Finding abandonments
| GET | For |
|-|-|
| `/sites/:id/abandonments` | A site's apparent abandonments, under each chronology |
| `/valley/abandonments` | The sites that have an abandonment, each as `/sites/:id/abandonments` gives it |

An *abandonment* is a gap that at least one of the chronologies gives a site. It's known by the styles before and after it, and not by its years, so chronologies that date it differently can still agree on it. Each is an *entry* in the reply's `abandonments`, with those two groups of styles in `between`. Of the two groups, a chronology says:
- `yes` if it dates all of their styles, and has a gap between the groups.
- `no` if it dates some of each group, and has no such gap.
- `no` if it dates no style of one group, but every year in the entry's yeses is, by its own dates, in the span of one of the site's finds. So comparing one more chronology, whose yes has other years, can turn this `no` into `unknown`.
- Otherwise `unknown`.

An abandonment is left out if another entry covers it. One entry covers another if all of these are true:
- Every gap that the other lists is in this one too, under the same chronology.
- Every chronology that says yes or no to the other says yes or no to this one.
- Every chronology that says no to the other says no to this one.

So an entry can have several gaps under one chronology, and only a `disputed` entry can cover a `disputed` one. A gap may still be in two entries when neither covers the other. For example, two chronologies that put a style on opposite sides of the same empty years give two `disputed` entries.

In that case the years themselves aren't in dispute. So the reply also has `empty_under_all`, which is the years that are in one of the site's gaps under every compared chronology. It's a list of spans, earliest first and each as long as it can be. It's `[]` if there are no such years, or no chronologies to compare.

A chronology may have a gap just because it leaves finds undated. So beside `abandonments`, `undated_by_chronology` lists `{"chronology_id", "finds"}` for every compared chronology, in the order of the readings. `finds` is the number of the site's finds that it doesn't date, even if that's 0.

The valley's list is in order of site, and every page but the last is full. `?verdict=`, which may be repeated, keeps just the sites that have an entry with one of those verdicts, and still shows all of their entries.

### Setting stray finds aside
A period or an abandonment may rest on a single sherd. To set such finds aside, add `?min_finds=`, from 1 (the default) to 1000, to `/chronologies/:id/sites/:site`, `/sites/:id/abandonments` or `/valley/abandonments`. Any other value gets 400. A style with fewer than that many finds at a site is a *stray* there:
- It adds nothing to the site's `periods`, and is in neither of an abandonment's two groups of styles. Gaps, abandonments and `empty_under_all` lie between the periods that are left, and the valley's list and its `?verdict=` go by those.
- Its finds are counted in `stray_finds`, whether or not they're dated. Each of those replies, or each item of the list, has that number, even if it's 0.
- They're still finds, so `finds`, `undated_finds`, `undated_by_chronology`, `ignored_finds`, `styles` and the weights in `centuries` count them as usual.
- A site is still never shown as abandoned in a year that one of its finds could date from. So a stray's own years are left out of any gap, which may shorten it, split it in two or close it. They also count when a chronology says `no` because its finds' spans have every year of the yeses.

### Comparing the valley century by century
| GET | For |
|-|-|
| `/valley/centuries` | Each century's number of sites under each verdict, and the styles whose dates cause its disputes |
| `/valley/centuries/:century` | Whether each site was inhabited in that century, under each chronology |

Both routes take `?min_years=`, from 1 (the default) to 100. So `min_years=2` keeps a style that begins in 300 from putting a site in century 3. Of a site in a century, a chronology says:
- `yes` if the site's periods have at least that many different years in the century, consecutive or not. Its reading has those `years`, and the others have `[]`.
- Otherwise `no`, if it dates something at the site, and every style there that any compared chronology dates.
- Otherwise `unknown`.

One of the site's styles is *at issue* if a chronology that says yes gives it a year of that century which one that says no doesn't give it. Those are the styles that need better dates, and a site has one exactly if it's `disputed`.

`/valley/centuries` has the valley's `finds` and `ignored_finds`, and the `centuries` from the first that a find reaches under any compared chronology to the last. A reading's `sites` are that chronology's yeses, and its `weight` is that of its own summary, or 0 outside it, whatever `min_years` is. The styles that are at issue at most sites come first, and then the lowest ids.

One century's list is in order of site, and every page but the last is full. `?verdict=`, which may be repeated, keeps just the sites with one of those verdicts.

### Entering evidence and publishing
A *member* is anyone who has an account. These routes take a member's token, as `Authorization: Bearer TOKEN`. A field with `?` may be left out.

| Who | Route | Body |
|-|-|-|
| Any member | `GET /sites/:id/record`, `GET /finds/:id/record`, which have locations and notes | |
| Any member | `POST /styles` | `name` |
| Field worker | `POST /sites`, `PUT /sites/:id` | `name`, `location`, `notes?` |
| Field worker | `POST /sites/:id/finds` | `style_id`, `notes?` |
| Field worker | `DELETE /finds/:id`, `DELETE /sites/:id` | |
| Researcher | `POST /chronologies` | `name`, `source?`, `styles` |
| Its author, or an admin | `POST /chronologies/:id/withdraw` | |

Send a write with an `Idempotency-Key` header if you might retry it, so that a find isn't entered twice. A key is remembered for a day, and gets 409 `key_reused` if it's sent with another body.

A `PUT` that leaves `notes` out keeps the site's notes, and `"notes": ""` clears them.

### Choosing names and sources
The name of a style, site or chronology is stored as it was typed. It gets 400 if it has a control character, such as a line break, or has only spaces and invisible characters. It gets 409 `name_taken` if another of its kind differs only in case, kinds of space, invisible characters or how an accent was typed. U+FFFC counts as invisible, and U+2800 as a space. In comparing names, a dotless `ı` also counts as `i`, U+2018, U+2019 and U+02BC as `'`, and U+2010 to U+2015 as `-`. Other look-alikes, such as letters of another alphabet, aren't caught.

**Names and sources are public, and can give a site's place away.** So a chronology's `source`, or the `name` of a site, style or chronology, gets 400 if it has a digit, a point and four digits in a row, as `-8.1349` does, outside a DOI. The reply's `field` says which. A DOI runs from `10.`, some digits and a slash, up to the next space. That rule has limits:
- Other ways of writing a place get through, such as `8,1349`, degrees and minutes, UTM or "Cerro Blanco summit". So does `-10.1349/-77.9908`, which has the form of a DOI. Keep landmarks and directions in the site's notes.
- Names and sources that were stored before the rule are still shown. A site can be renamed, but a style or a chronology can't be changed.
- A small correction that changes a site's area hints that the site is near the edge.

### Managing accounts
These routes take an admin's token.

| Route | For |
|-|-|
| `GET /accounts` | Listing the accounts |
| `POST /accounts` | Adding one, with a `name` and a `role`, which is `field_worker`, `researcher` or `admin` |
| `POST /accounts/:id/token` | Giving it a new token, which ends its last one |
| `DELETE /accounts/:id/token` | Revoking its token |

Account 1's token is ADMIN_TOKEN, so replacing or revoking it gets 409 `token_is_a_setting`. To end that token, change the setting and restart.

## Large surveys
One address gets 30 calls a minute to `/chronologies/:id/centuries` and `/valley/centuries` together, since each reads every find.

With 10,000 sites and a million finds, a chronology's summary took under a second on four cores, and the routes for one site, century or year under `/sites` and `/chronologies` took under half a second. The summary's cost grows with the number of different styles at each site, added up over the sites. With 10,000 sites, at 5 million it took 2 seconds, and at 7 million it was refused with 507, for lack of memory.

With 10,000 sites of 20 styles each, and five chronologies that span all 400 centuries, each `/valley` route took at most a second and a half. For a list, that's when `?verdict=` keeps so few sites that it has to go through them all. With 20 chronologies, the slowest took 13 seconds.

With 200 styles at each of 10,000 sites, a full page of abandonments can be refused with 507, and needs a smaller `?limit=`. A search through all of those sites' abandonments gets 504 after 30 seconds. Under 20 chronologies, `/valley/centuries` can get 504 too, and it has no pages.

## What's proved, and what's tested
What's proved holds for every input, and what's tested holds for the inputs that were tried. `stet prove` checks the proofs, and `stet test --scripts` runs the tests.

### Proved
These are proved of the calculations, for any chronologies and finds that they're given.

Years and areas:
- A span's length and the years next to it skip year zero, and each year is in one century of 100 years.
- A site's area contains it, is 0.05° a side, and would be the same wherever in that area the site was.

Under one chronology:
- For a find, a site and the whole valley, the weights in all centuries, plus the undated finds, add up to exactly the number of finds. The centuries run from the first that a find reaches to the last, with none skipped or repeated.
- A century's weight is the sum of each find's share of it. That share is within a millionth of its exact fraction, and is zero exactly if the find's span misses that century.
- The valley's summary counts a site in a century once if one of its dated finds could be from then, and otherwise not at all.
- A site's periods are exactly the years in the spans of its finds, apart from strays. Its gaps are exactly the years between those periods that are in no find's span, not even a stray's. An undated find has no span, so it can't close a gap.

Strays:
- `stray_finds` counts exactly the finds of the styles that have fewer than `min_finds` at the site. With `min_finds` 1, it's 0.
- No stray is among the styles before or after an abandonment.
- Raising `min_finds` never adds a year to a site's periods or gaps.

Comparing chronologies:
- Each verdict is given exactly as the table under "Comparing chronologies" says.
- A chronology says that two sites overlap exactly if its own dates give them a year in common, and it lists exactly those years. Otherwise it says no exactly if it dates something at both sites, and every style there that a compared chronology does.
- Every gap under every compared chronology is in at least one listed abandonment, and every abandonment has a gap under at least one of them.
- A chronology says yes to an abandonment exactly if it dates all of the styles before and after it, and has a gap between those two groups. It says no exactly if it dates some of each group and has no such gap, or dates no style of one group and has every year of the yeses in a find's span.
- An abandonment is `disputed` if a chronology that has no gap at the site has every year of the yeses in a find's span.
- No listed abandonment covers another, and one is only left out if a listed one covers it. Only a `disputed` one covers a `disputed` one.
- A year is in `empty_under_all` exactly if there's a chronology to compare and each has the site in a gap that year. Its spans are in order, with at least a year between them.
- A site's `ignored_finds` counts exactly the finds that no compared chronology dates, and its `undated_by_chronology` those that each one doesn't.

Comparing them across the valley:
- A site's answers in a century, their years, its verdict and its styles at issue are exactly as "Comparing the valley century by century" describes. A yes goes by that chronology's dates alone, and a site has a style at issue exactly if it's disputed.
- `/valley/centuries` runs from the first century that a find reaches under any compared chronology to the last, with none skipped or repeated.
- In each of those centuries, every site is counted under exactly one verdict. The counts of verdicts, yeses and styles at issue are exactly those of the sites' own answers. The styles at issue at most sites come first, and then the lowest ids.
- A chronology's weight in each is that of its own summary. With `min_years` 1, so is its number of sites.

Those proofs start from rows that have been read, and end before the reply is put together. They don't promise a reply, since a very large request can run out of time or memory.

This is proved of every route, including any that's added later:
- Only a route that needs a token can reach a location or a note. Any other can read only the id, name and area of a site, and the id, site and style of a find, so neither its replies nor its refusals can tell more.

That proof relies on the server library to check the token, and to keep each SQL query to the columns that it's allowed, which `stet test` checks against the schema. It doesn't cover what a member's route stores where the public can read it, such as a site's name, or what a reply's timing might tell.

### Checked by the database
The database checks these on every write, so they hold at run time and aren't proved:
- A site's stored area is the one that its location is in.
- No span names year zero, or ends before it begins.
- A published chronology doesn't change, except to be withdrawn.

### Only tested
These are tested, and aren't proved:
- Reading the right rows for the calculations, choosing the chronologies to compare, passing on `min_finds` and `min_years`, and putting the results in replies. That includes the lists of sites by century, year and neighborhood. The public routes that show, date or compare sites are checked against a plain model (src/model.tests), on random surveys that change as the test runs.
- The order of a site's abandonments.
- That the valley's lists keep the right sites and fill their pages, and so have as many sites as `/valley/centuries` counts. A list is read in batches of sites, so during fieldwork it may show each site as it was at a slightly different moment.
- That `ignored_finds` adds up both sites of an overlap, or all of the valley's, and that entering such finds changes no answer or verdict.
- That `min_finds` changes no weight, and no count but `stray_finds`.
- That no public reply changes when a field worker moves a site within its area or writes other notes.
- That a site's notes only change when notes are sent.
- That a name or source with a coordinate is refused, as is a name that's blank or has a control character, and that those already stored can still be read.
- That a public route refuses exactly the options that it doesn't take.
- That two styles, sites or chronologies don't get the same name.
- That a token signs in the right member until it's replaced or revoked, and that each role is held to its own work.
