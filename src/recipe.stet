// The options that decide a floor, and whether their racks and stations fit in its bays.
import ./grid { Grid }
import ./layout { Rows }
import ./partition { Capacity }
import ./racks { Percent, Tile }

// An IdMap holds no more values than this, and every cell may be an aisle.
pub const max_cells = 4_294_967_295

pub type Side = Int where 1 <= it <= max_cells

// Everything that decides a floor.
pub data Recipe {
  seed: u64,
  width: Side,
  height: Side,
  density: Percent,
  capacity: Capacity,
  picking: Size,
  charging: Size,
  rows: Rows? = none,
  has_station_zones: Bool = false,
}

// Why a floor with rows can't be made.
pub type TooFewBays = for_stations(bays: Size) | for_racks(highest_density: Percent)

TooFewBays is Shown {
  fn text(self) -> LogLine {
    match self {
      :for_stations(bays) => "too many stations: the floor's bays have room for {bays}"
      :for_racks(density) => "too few bays: the highest density that fits is {density}"
    }
  }
}

// Returns the racks before any are cleared.
pub fn Recipe.clustered(self) -> Grid<Tile> {
  racks.cluster(@seed, @width, @height, @density, @rows)
}

pub fn Recipe.bay_count(self) -> Size { layout.sites(@rows, @width, @height).size }

// Returns how many bays the racks and stations would take at this density.
pub spec fn Recipe.bays_needed(self, density: Int) -> Int {
  (@width * @height * density + 50) / 100 + @picking + @charging
}

// Fails if racks and stations together outnumber the bays.
pub fn Recipe.check_bays(self) {
  claim fails == (@bays_needed(@density) > @bay_count())
  claim (fails :for_stations(_)) == (@bays_needed(0) > @bay_count())
  claim if fails :for_racks(highest) {
    every density: Percent {
      (@bays_needed(density) <= @bay_count()) == (density <= highest)
    }
  }

  (cells, bays) = (@width * @height, @bay_count())
  room = Size.of(bays - @picking - @charging) else fail TooFewBays.for_stations(bays)
  if racks.count_for(cells, @density) > room {
    fail TooFewBays.for_racks(racks.highest_density(cells, room))
  }
}
