// The surveys that scenes begin with. They all have the same styles, and no two have a site or a
// chronology of the same name.
import server/scenarios { Reply, TestClient, anonymous }
import ../../grid { Latitude }
import ../../main { with_server }
import ./calls { add_site, add_style, field_worker, post_find, publish, researcher }

// In order of id.
const style_names: [Str] = ["Salinar", "Moche", "Wari", "Chimu", "Plain"]

pub const salinar = 1
pub const moche = 2
pub const wari = 3
pub const chimu = 4
pub const plain = 5  // No survey dates it.

pub fn style_name(id: Int) -> Text { style_names[id - 1] }

// `finds` has the style of each find.
pub data Site { id: Int, name: Text, finds: List<Int>, latitude: Latitude }

// Each span is a style, its first year and its last.
pub data Chronology { id: Int, name: Text, spans: List<(Int, Int, Int)> }

pub data Survey { sites: List<Site> = [], chronologies: List<Chronology> = [] }

pub fn Site.enter(self, worker: TestClient) {
  expect add_site(worker, @name, @latitude) == @id
  for style in @finds { expect post_find(worker, @id, style).status() == 201 }
}

pub fn Chronology.enter(self, author: TestClient) {
  expect publish(author, @name, @spans).int_at("id") == @id
}

pub const just_styles = Survey {}

pub fn with_survey(survey: Survey, scene: fn()) {
  with_server(() => {
    (ana, rosa) = (field_worker("ana"), researcher("rosa"))
    for i, name in style_names { expect add_style(ana, name) == i + 1 }
    for site in survey.sites { site.enter(ana) }
    for chronology in survey.chronologies { chronology.enter(rosa) }
    scene()
  })
}

// Compares just those chronologies. The readings come in order of id.
pub fn get_under(compared: [Chronology], path: Str, query: Str = "") -> Reply {
  chosen = compared.map(chronology => "chronology={chronology.id}").join("&")
  anonymous().get("{path}?{chosen}&{query}")
}

pub fn Site.abandonments(self, compared: [Chronology], query: Str = "") -> Reply {
  get_under(compared, "/sites/{@id}/abandonments", query)
}

// ## The coast
// Its chronologies disagree about whether Moche lasted until Wari began.

pub const huaca = Site {
  id: 1,
  name: "Huaca",
  finds: [moche, moche, wari, chimu, plain],
  latitude: -8.13,
}

pub const pampa = Site { id: 2, name: "Pampa", finds: [moche], latitude: -8.14 }
pub const cerro = Site { id: 3, name: "Cerro", finds: [wari], latitude: -8.09 }
const playa = Site { id: 4, name: "Playa", finds: [salinar], latitude: -8.16 }
const sierra = Site { id: 5, name: "Sierra", finds: [moche], latitude: -8.01 }

pub const long = Chronology {
  id: 1,
  name: "Long",
  spans: [(salinar, -200, 100), (moche, 101, 800), (wari, 751, 950), (chimu, 1001, 1400)],
}

pub const short = Chronology {
  id: 2,
  name: "Short",
  spans: [(salinar, -100, 100), (moche, 201, 600), (wari, 701, 900), (chimu, 1101, 1400)],
}

pub const coast = Survey {
  sites: [huaca, pampa, cerro, playa, sierra],
  chronologies: [long, short],
}

// ## Where Wari goes
// Most of its chronologies have a gap between Salinar and Moche, but they place Wari differently.

pub const three_styles = Site {
  id: 1,
  name: "Three-styles",
  finds: [salinar, moche, wari, plain, plain, plain],
  latitude: -8.13,
}

pub const salinar_and_plain = Site {
  id: 2,
  name: "Salinar-and-Plain",
  finds: [salinar, plain, plain],
  latitude: -8.51,
}

pub const moche_and_plain = Site {
  id: 3,
  name: "Moche-and-Plain",
  finds: [moche, plain],
  latitude: -8.52,
}

// This is the only neighbor of `three_styles`.
const wari_and_plain = Site { id: 4, name: "Wari-and-Plain", finds: [wari, plain], latitude: -8.14 }

pub const wari_last = Chronology {
  id: 1,
  name: "Wari last",
  spans: [(salinar, 1, 200), (moche, 401, 600), (wari, 601, 700)],
}

pub const wari_undated = Chronology {
  id: 2,
  name: "Wari undated",
  spans: [(salinar, 1, 200), (moche, 401, 600)],
}

pub const wari_early = Chronology {
  id: 3,
  name: "Wari early",
  spans: [(salinar, 1, 200), (moche, 401, 600), (wari, 101, 200)],
}

pub const wari_in_gap = Chronology {
  id: 4,
  name: "Wari in the gap",
  spans: [(salinar, 1, 300), (wari, 301, 500)],
}

pub const later_gap = Chronology {
  id: 5,
  name: "Later gap",
  spans: [(salinar, 1, 450), (moche, 551, 700), (wari, 701, 800)],
}

pub const wide_gap_at_era = Chronology {
  id: 6,
  name: "Wide gap at the era",
  spans: [(salinar, -300, -51), (moche, 101, 300)],
}

pub const brief_gap_at_era = Chronology {
  id: 7,
  name: "Brief gap at the era",
  spans: [(salinar, -300, -2), (moche, 2, 300)],
}

pub const where_wari_goes = Survey {
  sites: [three_styles, salinar_and_plain, moche_and_plain, wari_and_plain],
  chronologies: [
    wari_last,
    wari_undated,
    wari_early,
    wari_in_gap,
    later_gap,
    wide_gap_at_era,
    brief_gap_at_era,
  ],
}

// ## Wari in the middle
// Its sites have Wari between Salinar and Chimu. One chronology dates just those ends, and two date
// just the middle.

const two_of_each_end: List<Int> = [salinar, salinar, chimu, chimu]

pub const much_wari = Site {
  id: 1,
  name: "Much-Wari",
  finds: two_of_each_end + List.filled(50, wari),
  latitude: -8.13,
}

pub const one_wari = Site {
  id: 2,
  name: "One-Wari",
  finds: two_of_each_end + [wari],
  latitude: -8.14,
}

pub const ends_only = Chronology {
  id: 1,
  name: "Ends only",
  spans: [(salinar, -50, 50), (chimu, 601, 700)],
}

pub const whole_middle = Chronology { id: 2, name: "Whole middle", spans: [(wari, 51, 600)] }

pub const middle_less_a_year = Chronology {
  id: 3,
  name: "Middle less a year",
  spans: [(wari, 52, 600)],
}

pub const one_year_gap = Chronology {
  id: 4,
  name: "One-year gap",
  spans: [(salinar, -50, 50), (wari, 52, 600), (chimu, 601, 700)],
}

pub const wari_in_the_middle = Survey {
  sites: [much_wari, one_wari],
  chronologies: [ends_only, whole_middle, middle_less_a_year, one_year_gap],
}

// ## The valley
// Its two full chronologies put Chimu after a gap, or overlapping Wari.

pub const early_site = Site {
  id: 1,
  name: "Early",
  finds: [salinar, moche, plain],
  latitude: -8.13,
}

pub const late_site = Site { id: 2, name: "Late", finds: [wari, wari, chimu], latitude: -8.14 }
const chimu_site = Site { id: 3, name: "Chimu-only", finds: [chimu], latitude: -8.15 }
const wari_site = Site { id: 4, name: "Wari-only", finds: [wari], latitude: -8.16 }
pub const empty_site = Site { id: 5, name: "Empty", finds: [], latitude: -8.17 }

pub const late_chimu = Chronology {
  id: 1,
  name: "Late Chimu",
  spans: [(salinar, -50, 50), (moche, 201, 300), (wari, 300, 499), (chimu, 601, 700)],
}

pub const early_chimu = Chronology {
  id: 2,
  name: "Early Chimu",
  spans: [(salinar, -100, -1), (moche, 201, 250), (wari, 351, 450), (chimu, 431, 530)],
}

pub const just_moche_and_wari = Chronology {
  id: 3,
  name: "Just Moche and Wari",
  spans: [(moche, 201, 300), (wari, 301, 400)],
}

pub const late_and_early_chimu: List<Chronology> = [late_chimu, early_chimu]

pub const valley = Survey {
  sites: [early_site, late_site, chimu_site, wari_site, empty_site],
  chronologies: [late_chimu, early_chimu, just_moche_and_wari],
}

// ## Strays
// Its sites have styles with just one find. It has the valley's chronologies.

pub const stray_before_moche = Site {
  id: 1,
  name: "Stray-before-Moche",
  finds: [salinar, moche, moche, moche, plain],
  latitude: -8.13,
}

pub const stray_before_gap = Site {
  id: 2,
  name: "Stray-before-gap",
  finds: [salinar, wari, wari, chimu, chimu],
  latitude: -8.14,
}

pub const strays = Survey {
  sites: [stray_before_moche, stray_before_gap],
  chronologies: valley.chronologies,
}

// A scene has to enter this one itself.
pub const stray_in_gap = Site {
  id: 3,
  name: "Stray-in-gap",
  finds: [salinar, salinar, moche, chimu, chimu],
  latitude: -8.13,
}
