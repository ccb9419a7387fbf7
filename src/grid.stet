// Exact locations, and the coarse grid that stands in for them in public. The grid is fixed, so
// asking again never tells a reader more, as averaging would if locations were blurred at random.
import json { Json }
import sql { Row }

pub type Degrees = Decimal(6)
pub type Latitude = Degrees where -90 <= it < 90
pub type Longitude = Degrees where -180 <= it < 180
pub data Location is Json, Row { latitude: Latitude, longitude: Longitude }

// A cell is 0.05° a side, which is about 5.5 km in Peru. This is in millionths of a degree.
const cell_size = 50_000

pub type CellNumber = Int where -3600 <= it < 3600
pub data Cell { row: CellNumber, column: CellNumber }

pub Cell is Row {
  row as "cell_row"
  column as "cell_column"
}

// It includes its south and west edges.
pub data Area is Json { south: Edge, west: Edge, north: Edge, east: Edge }
pub type Edge = Decimal(2)

pub fn Location.cell(self) -> Cell {
  claim result.area().has(self)

  Cell { row: @latitude.units.floor_div(cell_size), column: @longitude.units.floor_div(cell_size) }
}

pub fn Cell.area(self) -> Area {
  claim result.north - result.south == 0.05 and result.east - result.west == 0.05

  Area { south: edge(@row), west: edge(@column), north: edge(@row + 1), east: edge(@column + 1) }
}

fn edge(cells: Int) -> Edge {
  require -3600 <= cells <= 3600

  Edge.units(cells * cell_size / 10_000)
}

pub spec fn Area.has(self, location: Location) -> Bool {
  @south.units * 10_000 <= location.latitude.units < @north.units * 10_000
    and @west.units * 10_000 <= location.longitude.units < @east.units * 10_000
}

// A site could be anywhere in the area that's shown for it, and it would look the same.
pub proof fn a_cell_hides_where_in_it_a_site_is(actual: Location, elsewhere: Location) {
  claim if actual.cell().area().has(elsewhere) { elsewhere.cell() == actual.cell() }
}
