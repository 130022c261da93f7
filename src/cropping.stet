// Works out where the maps' wind axis ends, and what that leaves off them.
import ./grid { Axis, Cell, Grid }
import ./pausing { Plan }
import ./weather { Measure }

pub type CropWind = Measure where 0.1 <= it <= 120, "must be from 0.1 to 120"

pub data Crop {
  winds: Axis,      // as much of the grid's wind axis as the maps show
  left_off: Cell?,  // the total of the cells that are past its end, if there are any
}

// Whether the maps keep the grid's edges, and have just those bands that start below `crop_wind` or
// that one of the plans pauses in.
pub spec fn Crop.has_bands_for(self, totals: Grid, crop_wind: CropWind?, plans: [Plan]) -> Bool {
  @winds.bands <= totals.winds.bands
    and (every index: Int { @winds.edge_units(index) == totals.winds.edge_units(index) })
    and every band in 0..totals.winds.bands {
      (band >= @winds.bands)
        == (crop_wind is some(end)
          and totals.winds.edge_units(band) >= end.units
          and every plan in plans { band >= plan.limits.wind_edge })
    }
}

spec fn Crop.sum_on_map(self, totals: Grid, amount: fn(Cell) -> Int) -> Int {
  totals.columns[..@winds.bands].sum(column => column.sum(cell => amount(cell)))
}

// The plans are those that the maps outline.
pub fn Crop.new(totals: Grid, crop_wind: CropWind?, plans: [Plan]) -> Crop {
  claim result.has_bands_for(totals, crop_wind, plans)
  claim (result.left_off is none) == (result.winds.bands == totals.winds.bands)

  // What's left off and what's on the map make up all the matched passes and listening time.
  claim (result.left_off?.passes else 0) + result.sum_on_map(totals, cell => cell.passes)
    == totals.passes()
  claim (result.left_off?.listening_micros else 0)
      + result.sum_on_map(totals, cell => cell.listening_micros)
    == totals.listening_micros()

  end = crop_wind else return Crop { winds: totals.winds, left_off: none }
  winds = totals.winds.cropped(end, kept: plans.map(plan => plan.limits.wind_edge).max() else 0)
  rest = totals.columns[winds.bands..]
  Crop { winds, left_off: if rest.is_empty() { none } else { grid.total_of(rest) } }
}
