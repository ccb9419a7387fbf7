// A slow, plain survey to check the server against. It's written from README.md and NOTES.md, tries
// years one by one, and shares no code or types with the server, so keep it that way.
import json { Json }

// It has no year beyond these, nor a century.
const last_year = 300
const last_century = 3

pub data Years is Json { first: Int, last: Int }

// Its latitude and longitude are in millionths of a degree.
pub data Site { id: Int, name: Text, latitude: Int, longitude: Int }
pub data Find is Json { id: Int, site_id: Int, style_id: Int }
pub data Chronology { id: Int, spans: Map<Int, Years>, is_withdrawn: Bool = false }

// Each list is in order of id.
pub data Survey {
  sites: List<Site> = [],
  finds: List<Find> = [],
  chronologies: List<Chronology> = [],
}

// ## Years

fn from_to(first: Int, last: Int) -> List<Int> {
  List.filled_by(last - first + 1, i => first + i).filter(number => number != 0)
}

pub fn all_centuries() -> List<Int> { from_to(-last_century, last_century) }
fn all_years() -> List<Int> { from_to(-last_year, last_year) }
fn century_of(year: Int) -> Int { year.sign() * year.abs().ceil_div(100) }
fn years_in(century: Int) -> List<Int> { all_years().filter(year => century_of(year) == century) }

// Each unbroken run of the years that pass a test.
fn runs(is_in: fn(Int) -> Bool) -> List<Years> {
  var found = List<Years>(), was_in = false
  for year in all_years() {
    is_now_in = is_in(year)
    if is_now_in and was_in { found[found.size - 1].last = year }
    if is_now_in and not was_in { found.push(Years { first: year, last: year }) }
    was_in = is_now_in
  }

  found
}

// ## Sites

type Hundredths = Decimal(2)
data Area is Json { south: Hundredths, west: Hundredths, north: Hundredths, east: Hundredths }
pub data SiteView is Json { id: Int, name: Text, area: Area }

fn Site.row(self) -> Int { @latitude.floor_div(50_000) }
fn Site.column(self) -> Int { @longitude.floor_div(50_000) }

pub fn Site.view(self) -> SiteView {
  (south, west) = (Hundredths.units(@row() * 5), Hundredths.units(@column() * 5))
  SiteView {
    id: @id,
    name: @name,
    area: Area { south, west, north: south + 0.05, east: west + 0.05 },
  }
}

pub fn Survey.finds_at(self, site: Site) -> List<Find> {
  @finds.filter(find => find.site_id == site.id)
}

fn styles_of(finds: [Find]) -> List<Int> {
  Set.of(finds.map(find => find.style_id)).keys().sorted()
}

fn without_strays(finds: [Find], min_finds: Int) -> List<Find> {
  finds.filter(find => finds.count(other => other.style_id == find.style_id) >= min_finds)
}

// ## Under one chronology

fn Chronology.allows(self, finds: [Find], year: Int) -> Bool {
  finds.any(find => @spans.get(find.style_id) is some(span) and span.first <= year <= span.last)
}

fn Chronology.reaches(self, finds: [Find], century: Int) -> Bool {
  years_in(century).any(year => @allows(finds, year))
}

// The years between the periods that are left, apart from any that a stray could date from.
fn Chronology.gaps(self, finds: [Find], min_finds: Int) -> List<Years> {
  counted = without_strays(finds, min_finds)
  between = runs(year => not @allows(counted, year))
    .filter(run => run.first != -last_year and run.last != last_year)
  runs(year => between.any(run => run.first <= year <= run.last) and not @allows(finds, year))
}

fn Chronology.undated(self, finds: [Find]) -> Int {
  finds.count(find => not @spans.has(find.style_id))
}

type Weight = Decimal(6)

// A find's weight up to the end of each century is rounded down to a millionth.
fn Chronology.weight(self, finds: [Find], century: Int) -> Weight {
  Weight.units(finds.sum(find => {
    span = @spans.get(find.style_id) else return 0
    years = from_to(span.first, span.last)
    1_000_000 * years.count(year => century_of(year) <= century) / years.size
      - 1_000_000 * years.count(year => century_of(year) < century) / years.size
  }))
}

data Share is Json { century: Int, weight: Weight }

fn Chronology.shares(self, finds: [Find]) -> List<Share> {
  reached = all_centuries().filter(century => @reaches(finds, century))
  from_to(reached.first() else return [], reached[reached.size - 1])
    .map(century => Share { century, weight: @weight(finds, century) })
}

pub data DatedFind { id: Int, site_id: Int, style_id: Int, years: Years?, centuries: List<Share> }
pub DatedFind is Json { writes_null = true }

pub fn Chronology.date_find(self, find: Find) -> DatedFind {
  Find { id, site_id, style_id } = find
  DatedFind { id, site_id, style_id, years: @spans.get(style_id), centuries: @shares([find]) }
}

data DatedStyle { style_id: Int, finds: Int, years: Years? }
DatedStyle is Json { writes_null = true }

pub data DatedSite is Json {
  site: SiteView,
  finds: Int,
  undated_finds: Int,
  stray_finds: Int,
  styles: List<DatedStyle>,
  periods: List<Years>,
  gaps: List<Years>,
  centuries: List<Share>,
}

pub fn Survey.date_site(self, chronology: Chronology, site: Site, min_finds: Int) -> DatedSite {
  finds = @finds_at(site)
  counted = without_strays(finds, min_finds)
  DatedSite {
    site: site.view(),
    finds: finds.size,
    undated_finds: chronology.undated(finds),
    stray_finds: finds.size - counted.size,
    styles: styles_of(finds).map(style_id => DatedStyle {
      style_id,
      finds: finds.count(find => find.style_id == style_id),
      years: chronology.spans.get(style_id),
    }),
    periods: runs(year => chronology.allows(counted, year)),
    gaps: chronology.gaps(finds, min_finds),
    centuries: chronology.shares(finds),
  }
}

data CenturySummary is Json { century: Int, years: Years, sites: Int, weight: Weight }
pub data Summary is Json { finds: Int, undated_finds: Int, centuries: List<CenturySummary> }

pub fn Survey.summary(self, chronology: Chronology) -> Summary {
  centuries = chronology.shares(@finds).map(share => CenturySummary {
    century: share.century,
    years: runs(year => century_of(year) == share.century)[0],
    sites: @sites_in_century(chronology, share.century).size,
    weight: share.weight,
  })

  Summary { finds: @finds.size, undated_finds: chronology.undated(@finds), centuries }
}

pub data SiteInCentury is Json { site: SiteView, periods: List<Years>, weight: Weight }

pub fn Survey.sites_in_century(self, chronology: Chronology, century: Int) -> List<SiteInCentury> {
  @sites.filter(site => chronology.reaches(@finds_at(site), century)).map(site => {
    finds = @finds_at(site)
    SiteInCentury {
      site: site.view(),
      periods: runs(year => century_of(year) == century and chronology.allows(finds, year)),
      weight: chronology.weight(finds, century),
    }
  })
}

pub fn Survey.sites_in_year(self, chronology: Chronology, year: Int) -> List<SiteView> {
  @sites.filter(site => chronology.allows(@finds_at(site), year)).map(site => site.view())
}

// ## Comparing chronologies

data Reading is Json { chronology_id: Int, answer: Text, years: List<Years> }

fn verdict(readings: [Reading]) -> Text {
  match Set.of(readings.map(reading => reading.answer)).keys().sorted().join(" ") {
    "yes" => "agreed"
    "no yes" | "no unknown yes" => "disputed"
    "unknown yes" => "unopposed"
    "no" => "rejected"
    else => "unknown"
  }
}

pub fn Survey.compared(self, chosen: [Int]) -> List<Chronology> {
  @chronologies.filter(one => if chosen.is_empty() {
    not one.is_withdrawn
  } else {
    chosen.has(one.id)
  })
}

fn Chronology.dated(self, styles: [Int]) -> List<Int> { styles.filter(id => @spans.has(id)) }

// It dates something among these finds, and every style of theirs that any rival does.
fn Chronology.dates_enough(self, compared: [Chronology], finds: [Find]) -> Bool {
  dated = @dated(styles_of(finds))
  not dated.is_empty() and compared.all(one => one.dated(styles_of(finds)).all(id => dated.has(id)))
}

fn ignored(compared: [Chronology], finds: [Find]) -> Int {
  finds.count(find => compared.all(rival => not rival.spans.has(find.style_id)))
}

pub data Overlap is Json {
  site: SiteView,
  verdict: Text,
  ignored_finds: Int,
  readings: List<Reading>,
}

pub fn Survey.overlap(self, compared: [Chronology], site: Site, other: Site) -> Overlap {
  (ours, theirs) = (@finds_at(site), @finds_at(other))
  readings = compared.map(rival => {
    years = runs(year => rival.allows(ours, year) and rival.allows(theirs, year))
    dates_enough = rival.dates_enough(compared, ours) and rival.dates_enough(compared, theirs)
    answer = if not years.is_empty() { "yes" } else if dates_enough { "no" } else { "unknown" }
    Reading { chronology_id: rival.id, answer, years }
  })

  ignored_finds = ignored(compared, ours + theirs)
  Overlap { site: other.view(), verdict: verdict(readings), ignored_finds, readings }
}

pub fn Survey.neighbors(self, compared: [Chronology], site: Site, cells: Int) -> List<Overlap> {
  @sites
    .filter(other => other.id != site.id)
    .filter(other => (other.row() - site.row()).abs() <= cells)
    .filter(other => (other.column() - site.column()).abs() <= cells)
    .map(other => @overlap(compared, site, other))
}

data Break is Json { earlier_styles: List<Int>, later_styles: List<Int> }
data Abandonment is Json { between: Break, verdict: Text, readings: List<Reading> }
data Undated is Json { chronology_id: Int, finds: Int }

pub data Abandonments is Json {
  site: SiteView,
  abandonments: List<Abandonment>,
  ignored_finds: Int,
  undated_by_chronology: List<Undated>,
  stray_finds: Int,
  empty_under_all: List<Years>,
}

fn Chronology.break_at(self, finds: [Find], gap: Years) -> Break {
  dated = @dated(styles_of(finds))
  Break {
    earlier_styles: dated.filter(id => @spans[id].last < gap.first),
    later_styles: dated.filter(id => @spans[id].first > gap.last),
  }
}

fn Chronology.reading_of(self, finds: [Find], min_finds: Int, between: Break) -> Reading {
  (earlier, later) = (@dated(between.earlier_styles), @dated(between.later_styles))
  parting = @gaps(finds, min_finds).filter(gap => {
    own = @break_at(without_strays(finds, min_finds), gap)
    earlier.all(id => own.earlier_styles.has(id)) and later.all(id => own.later_styles.has(id))
  })

  if earlier == between.earlier_styles
      and later == between.later_styles
      and not parting.is_empty() {
    return Reading { chronology_id: @id, answer: "yes", years: parting }
  }

  denies = not earlier.is_empty() and not later.is_empty() and parting.is_empty()
  Reading { chronology_id: @id, answer: if denies { "no" } else { "unknown" }, years: [] }
}

// It dates no style of one of the groups, but gives one of the finds each year that a yes has.
fn Chronology.fills(self, finds: [Find], between: Break, readings: [Reading]) -> Bool {
  gaps = readings.filter(reading => reading.answer == "yes").flat_map(reading => reading.years)
  (@dated(between.earlier_styles).is_empty() or @dated(between.later_styles).is_empty())
    and gaps.all(gap => from_to(gap.first, gap.last).all(year => @allows(finds, year)))
}

// Each gap that it lists, with its chronology's id.
fn Abandonment.gaps(self) -> List<(Int, Years)> {
  @readings.flat_map(reading => reading.years.map(gap => (reading.chronology_id, gap)))
}

fn Abandonment.answered_by(self) -> List<Int> {
  @readings.filter(reading => reading.answer is "yes" | "no").map(reading => reading.chronology_id)
}

fn Abandonment.denied_by(self) -> List<Int> {
  @readings.filter(reading => reading.answer == "no").map(reading => reading.chronology_id)
}

fn Abandonment.covers(self, other: Abandonment) -> Bool {
  other.gaps().all(gap => @gaps().has(gap))
    and other.answered_by().all(id => @answered_by().has(id))
    and other.denied_by().all(id => @denied_by().has(id))
}

pub fn Survey.abandonments(
  self,
  compared: [Chronology],
  site: Site,
  min_finds: Int,
) -> Abandonments {
  finds = @finds_at(site)
  counted = without_strays(finds, min_finds)
  var breaks = List<Break>()
  for rival in compared {
    for gap in rival.gaps(finds, min_finds) { breaks.push_unique(rival.break_at(counted, gap)) }
  }

  entries = breaks.map(between => {
    var readings = compared.map(rival => rival.reading_of(finds, min_finds, between))
    for i, rival in compared {
      if rival.fills(finds, between, readings) { readings[i].answer = "no" }
    }

    Abandonment { between, verdict: verdict(readings), readings }
  })

  abandonments = entries.filter(one => not entries.any(other => other != one and other.covers(one)))
  gaps = compared.map(rival => rival.gaps(finds, min_finds))
  empty_under_all = runs(year => {
    not compared.is_empty() and gaps.all(own => own.any(gap => gap.first <= year <= gap.last))
  })

  Abandonments {
    site: site.view(),
    abandonments,
    ignored_finds: ignored(compared, finds),
    undated_by_chronology: compared.map(rival => Undated {
      chronology_id: rival.id,
      finds: rival.undated(finds),
    }),
    stray_finds: finds.size - counted.size,
    empty_under_all,
  }
}

// ## The whole valley

pub const verdict_names: List<Text> = ["agreed", "disputed", "unopposed", "rejected", "unknown"]

pub fn Survey.abandoned_sites(
  self,
  compared: [Chronology],
  min_finds: Int,
  verdicts: [Text],
) -> List<Abandonments> {
  @sites
    .map(site => @abandonments(compared, site, min_finds))
    .filter(item => item.abandonments.any(entry => verdicts.has(entry.verdict)))
}

pub data Presence is Json {
  site: SiteView,
  verdict: Text,
  ignored_finds: Int,
  readings: List<Reading>,
  styles_at_issue: List<Int>,
}

// There's one for every site.
pub fn Survey.presences(
  self,
  compared: [Chronology],
  century: Int,
  min_years: Int,
) -> List<Presence> {
  during = years_in(century)
  @sites.map(site => {
    finds = @finds_at(site)
    ayes = compared.filter(rival => during.count(year => rival.allows(finds, year)) >= min_years)
    noes = compared.filter(rival => not ayes.has(rival) and rival.dates_enough(compared, finds))
    readings = compared.map(rival => {
      if not ayes.has(rival) {
        answer = if noes.has(rival) { "no" } else { "unknown" }
        return Reading { chronology_id: rival.id, answer, years: [] }
      }

      years = runs(year => century_of(year) == century and rival.allows(finds, year))
      Reading { chronology_id: rival.id, answer: "yes", years }
    })

    styles_at_issue = styles_of(finds).filter(id => {
      of_style = finds.filter(find => find.style_id == id)
      during.any(year => {
        ayes.any(rival => rival.allows(of_style, year))
          and noes.any(rival => not rival.allows(of_style, year))
      })
    })

    Presence {
      site: site.view(),
      verdict: verdict(readings),
      ignored_finds: ignored(compared, finds),
      readings,
      styles_at_issue,
    }
  })
}

data CountedReading is Json { chronology_id: Int, sites: Int, weight: Weight }
data StyleAtIssue is Json { style_id: Int, sites: Int }

data CountedCentury is Json {
  century: Int,
  years: Years,
  verdicts: Map<Text, Int>,
  readings: List<CountedReading>,
  styles_at_issue: List<StyleAtIssue>,
}

pub data Census is Json { finds: Int, ignored_finds: Int, centuries: List<CountedCentury> }

fn Survey.count_century(
  self,
  compared: [Chronology],
  century: Int,
  min_years: Int,
) -> CountedCentury {
  listed = @presences(compared, century, min_years)
  readings = listed.flat_map(one => one.readings)
  at_issue = listed.flat_map(one => one.styles_at_issue)
  var styles_at_issue = List<StyleAtIssue>()
  for sites in reverse 1..listed.size + 1 {
    for style_id in styles_of(@finds) {
      if at_issue.count(id => id == style_id) == sites {
        styles_at_issue.push(StyleAtIssue { style_id, sites })
      }
    }
  }

  CountedCentury {
    century,
    years: runs(year => century_of(year) == century)[0],
    verdicts: Map.of(verdict_names, name => (name, listed.count(one => one.verdict == name))),
    readings: compared.map(rival => CountedReading {
      chronology_id: rival.id,
      sites: readings.count(one => one.chronology_id == rival.id and one.answer == "yes"),
      weight: rival.weight(@finds, century),
    }),
    styles_at_issue,
  }
}

pub fn Survey.census(self, compared: [Chronology], min_years: Int) -> Census {
  reached = all_centuries().filter(century => compared.any(rival => rival.reaches(@finds, century)))
  centuries = all_centuries()
    .filter(century => reached.any(one => one <= century) and reached.any(one => one >= century))
    .map(century => @count_century(compared, century, min_years))
  Census { finds: @finds.size, ignored_finds: ignored(compared, @finds), centuries }
}
