// The surveys that scenes begin with. They all have the same styles, and no two have a site or a
// chronology of the same name.
import server/scenarios { TestClient }
import ../../grid { Latitude }
import ../../main { with_server }
import ./calls { add_site, add_style, field_worker, post_find, publish, researcher }

// In order of id.
pub const style_names: [Str] = ["Salinar", "Moche", "Wari", "Chimu", "Plain"]

pub const salinar = 1
pub const moche = 2
pub const wari = 3
pub const chimu = 4
pub const plain = 5  // No survey dates it.

// `finds` has the style of each find.
pub data Site { id: Int, name: Text, finds: List<Int>, latitude: Latitude }

// Each span is a style, its first year and its last.
pub data Chronology { id: Int, name: Text, spans: List<(Int, Int, Int)> }

pub data Survey { sites: List<Site> = [], chronologies: List<Chronology> = [] }

pub fn Site.enter(self, worker: TestClient) {
  expect add_site(worker, @name, @latitude) == @id
  for style in @finds { expect post_find(worker, @id, style).status() == 201 }
}

pub fn Chronology.enter(self, author: TestClient) {
  expect publish(author, @name, @spans).int_at("id") == @id
}

pub fn with_survey(survey: Survey, scene: fn()) {
  with_server(() => {
    (ana, rosa) = (field_worker("ana"), researcher("rosa"))
    for i, name in style_names { expect add_style(ana, name) == i + 1 }
    for site in survey.sites { site.enter(ana) }
    for chronology in survey.chronologies { chronology.enter(rosa) }
    scene()
  })
}

// ## The coast
// Its chronologies disagree about whether Moche lasted until Wari began.

pub const huaca = Site {
  id: 1,
  name: "Huaca",
  finds: [moche, moche, wari, chimu, plain],
  latitude: -8.13,
}

pub const pampa = Site { id: 2, name: "Pampa", finds: [moche], latitude: -8.14 }
pub const cerro = Site { id: 3, name: "Cerro", finds: [wari], latitude: -8.09 }
const playa = Site { id: 4, name: "Playa", finds: [salinar], latitude: -8.16 }
const sierra = Site { id: 5, name: "Sierra", finds: [moche], latitude: -8.01 }

pub const long = Chronology {
  id: 1,
  name: "Long",
  spans: [(salinar, -200, 100), (moche, 101, 800), (wari, 751, 950), (chimu, 1001, 1400)],
}

pub const short = Chronology {
  id: 2,
  name: "Short",
  spans: [(salinar, -100, 100), (moche, 201, 600), (wari, 701, 900), (chimu, 1101, 1400)],
}

pub const coast = Survey {
  sites: [huaca, pampa, cerro, playa, sierra],
  chronologies: [long, short],
}
