// Does random fieldwork on both the running server and the model, and compares their answers.
import json { Json }
import random { Rng }
import server/scenarios { TestClient, anonymous }
import ./grid { Degrees }
import ./model { Chronology, Find, Site, Survey, Years }
import ./scenes/helpers/calls { add_style, field_worker, post_find, publish, researcher, site_body }

// These are few and close together, so that styles are shared, spans touch and sites lie on edges.
const style_count = 6

const edge_years = [
  -250, -201, -200, -101, -100, -37, -2, -1, 1, 2, 63, 100, 101, 102, 200, 201, 250,
]

// A site often has just this many years in a century, or one fewer.
const edge_counts = [1, 1, 2, 3, 37, 38, 63, 64, 99, 100]

// Each is a `min_finds`, and the query that asks for it.
const stray_options: List<(Int, Text)> = [(1, ""), (2, "&min_finds=2"), (3, "&min_finds=3")]

const offsets = [-50_001, -50_000, -1, 0, 49_999, 50_000]

type Step = add_site | move_site | remove_site | add_find | remove_find | publish | withdraw

pub type Fieldwork {
  worker: TestClient,
  author: TestClient,
  rng: Rng,
  survey: Survey = Survey {},
  steps_taken: Int = 0,
}

// It begins with enough sites, finds and chronologies for the answers to be worth comparing.
pub fn begin(seed: u64) -> Fieldwork {
  var work = Fieldwork {
    worker: field_worker("ana"),
    author: researcher("rosa"),
    rng: random.new(seed),
  }

  for id in 1..=style_count { expect add_style(work.worker, "Style {id}") == id }
  for _ in 0..4 { work.take_step(:add_site) }
  for _ in 0..16 { work.take_step(:add_find) }
  for _ in 0..3 { work.take_step(:publish) }
  work
}

// Takes each kind of step once, in any order.
pub fn Fieldwork.carry_on(edit self) {
  for step in @rng.sample(Step.all, Step.all.size) { @take_step(step) }
}

// A site needs many finds to have an abandonment once its strays are set aside.
pub fn Fieldwork.add_finds(edit self, finds: Int) {
  for _ in 0..finds { @take_step(:add_find) }
}

fn one_of(edit rng: Rng, choices: [Int]) -> Int { choices[rng.below(choices.size)] }

fn Fieldwork.take_step(edit self, step: Step) {
  @steps_taken += 1
  match step {
    :add_site => {
      site = @draw_site(0)
      @survey.sites.push(Site { ..site, id: @worker.post("/sites", body_of(site)).int_at("id") })
    }
    :move_site => {
      at = @rng.below(@survey.sites.size)
      site = @draw_site(@survey.sites[at].id)
      expect @worker.put("/sites/{site.id}", body_of(site)).status() == 200
      @survey.sites[at] = site
    }
    :remove_site => {
      at = @rng.below(@survey.sites.size)
      is_empty = @survey.finds_at(@survey.sites[at]).is_empty()
      expect @worker.delete("/sites/{@survey.sites[at].id}").status()
        == if is_empty { 204 } else { 409 }
      if is_empty { @survey.sites.remove(at) }
    }
    :add_find => {
      site_id = one_of(edit @rng, @survey.sites.map(site => site.id))
      style_id = @rng.between(1, style_count)
      id = post_find(@worker, site_id, style_id).int_at("id")
      @survey.finds.push(Find { id, site_id, style_id })
    }
    :remove_find => {
      find = @survey.finds.remove(@rng.below(@survey.finds.size))
      expect @worker.delete("/finds/{find.id}").status() == 204
    }
    :publish => {
      spans = @draw_spans()
      styles = spans.map((id, span) => (id, span.first, span.last))
      id = publish(@author, "Chronology {@steps_taken}", styles).int_at("id")
      @survey.chronologies.push(Chronology { id, spans })
    }
    :withdraw => {
      at = @rng.below(@survey.chronologies.size)
      expect @author.post("/chronologies/{@survey.chronologies[at].id}/withdraw", "").status()
        == 204
      @survey.chronologies[at].is_withdrawn = true
    }
  }
}

fn Fieldwork.draw_site(edit self, id: Int) -> Site {
  latitude = -8_100_000 + one_of(edit @rng, offsets)
  longitude = -79_000_000 + one_of(edit @rng, offsets)
  Site { id, name: "Site {@steps_taken}", latitude, longitude }
}

fn body_of(site: Site) -> Text {
  site_body(site.name, Degrees.units(site.latitude), Degrees.units(site.longitude))
}

// Rivals put the styles in roughly the same order, as real ones do, and each leaves some undated.
fn Fieldwork.draw_spans(edit self) -> Map<Int, Years> {
  var spans = Map<Int, Years>()
  for id in @rng.sample(List.filled_by(style_count, i => i + 1), @rng.between(3, style_count)) {
    first = min(2 * (id - 1) + @rng.below(5), edge_years.size - 1)
    last = min(first + @rng.below(5), edge_years.size - 1)
    spans[id] = Years { first: edge_years[first], last: edge_years[last] }
  }

  spans
}

// ## Comparing the answers

fn expect_reply<T: Json>(path: Str, expected: T) {
  expect anonymous().get(path).body == json.encode(expected)
}

// It reads two items at a time, so that most lists take several pages.
fn expect_list<T: Json>(path: Str, expected: [T], query: Str = "") {
  var items = List<Text>(), after = ""
  loop {
    page = anonymous().get("{path}?limit=2&after={after}{query}")
    for i in 0..page.int_at("items.size") { items.push(page.json_at("items.{i}")) }
    after = json.parse(page.body).at("next").opt_text() else break
    expect page.int_at("items.size") == 2 and items.size < expected.size
  }

  expect items == expected.map(item => json.encode(item))
}

pub fn Fieldwork.check_evidence(self) {
  expect_list("/sites", @survey.sites.map(site => site.view()))
  for site in @survey.sites {
    expect_reply("/sites/{site.id}", site.view())
    expect_list("/sites/{site.id}/finds", @survey.finds_at(site))
  }
}

// Checks the routes of one chronology, which may have been withdrawn.
pub fn Fieldwork.check_dating(edit self) {
  chronology = @survey.chronologies[@rng.below(@survey.chronologies.size)]
  under = "/chronologies/{chronology.id}"
  expect_reply("{under}/centuries", @survey.summary(chronology))
  for site in @survey.sites {
    for (min_finds, option) in stray_options {
      dated = @survey.date_site(chronology, site, min_finds)
      expect_reply("{under}/sites/{site.id}?{option}", dated)
    }
  }

  for find in @rng.sample(@survey.finds, 4) {
    expect_reply("{under}/finds/{find.id}", chronology.date_find(find))
  }

  for century in model.all_centuries() {
    expect_list("{under}/centuries/{century}", @survey.sites_in_century(chronology, century))
  }

  for year in @rng.sample(edge_years, 6) {
    expect_list("{under}/years/{year}", @survey.sites_in_year(chronology, year))
  }
}

// Returns the current chronologies, and then a choice of any, in any order. Each comes with the
// query that asks for it.
fn Fieldwork.draw_comparisons(edit self) -> List<(List<Chronology>, Text)> {
  ids = @survey.chronologies.map(chronology => chronology.id)
  [List<Int>(), @rng.sample(ids, @rng.between(1, 3))].map(chosen => {
    (@survey.compared(chosen), chosen.map(id => "&chronology={id}").join(""))
  })
}

// Returns the verdicts that a list should keep, and the query that asks for them.
fn Fieldwork.draw_verdicts(edit self) -> (List<Text>, Text) {
  asked = @rng.sample(model.verdict_names, @rng.below(4))
  query = asked.map(verdict => "&verdict={verdict}").join("")
  (if asked.is_empty() { model.verdict_names } else { asked }, query)
}

// Checks each site's neighbors, and its overlap with one other site.
pub fn Fieldwork.check_overlaps(edit self) {
  for (compared, query) in @draw_comparisons() {
    for site in @survey.sites {
      from = "/sites/{site.id}"
      cells = @rng.below(3)
      reach = if cells == 1 { "" } else { "&within={cells}" }
      expect_list("{from}/neighbors", @survey.neighbors(compared, site, cells), "{query}{reach}")

      if @rng.choice(@survey.sites.filter(one => one.id != site.id)) is some(other) {
        expect_reply("{from}/overlap/{other.id}?{query}", @survey.overlap(compared, site, other))
      }
    }
  }
}

// Checks each site's abandonments and the valley's list of them, at each `min_finds` up to that.
pub fn Fieldwork.check_abandonments(edit self, highest_min_finds: Int) {
  for (compared, query) in @draw_comparisons() {
    for (min_finds, option) in stray_options[..highest_min_finds] {
      for site in @survey.sites {
        expected = @survey.abandonments(compared, site, min_finds)
        expect_reply("/sites/{site.id}/abandonments?{query}{option}", expected)
      }

      (verdicts, filter) = @draw_verdicts()
      abandoned = @survey.abandoned_sites(compared, min_finds, verdicts)
      expect_list("/valley/abandonments", abandoned, "{query}{option}{filter}")
    }
  }
}

// Checks the valley's counts, and each century's list of sites.
pub fn Fieldwork.check_centuries(edit self) {
  for (compared, chosen) in @draw_comparisons() {
    min_years = one_of(edit @rng, edge_counts)
    query = "{chosen}&min_years={min_years}"
    expect_reply("/valley/centuries?{query}", @survey.census(compared, min_years))
    for century in model.all_centuries() {
      (verdicts, filter) = @draw_verdicts()
      listed = @survey.presences(compared, century, min_years)
      kept = listed.filter(one => verdicts.has(one.verdict))
      expect_list("/valley/centuries/{century}", kept, "{query}{filter}")
    }
  }
}
