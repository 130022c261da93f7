// How numbers are written in the summary, the warnings and the picture.
import ./pausing { Percent }
import ./power { Energy }

// This rounds down, so that coverage is never overstated.
pub fn coverage(covered: Size, passes: Size) -> Text {
  percent(Percent.from_ratio(100 * covered, passes, :down) else panic("there are matched passes"))
}

pub fn pass_count(count: Int) -> Text {
  if count == 1 { "1 pass" } else { "{count.with_commas()} passes" }
}

pub fn percent(share: Percent) -> Text { "{share.text().without_trailing_zeros()}%" }

pub fn energy(amount: Energy) -> Text {
  kilowatt_hours = power.kilowatt_hours(amount)
  if kilowatt_hours < 1000 {
    "{rounded(kilowatt_hours)} kWh"
  } else {
    "{rounded(kilowatt_hours / 1000)} MWh"
  }
}

// Keeps three significant digits or the whole part, so that a small amount never reads as 0.
pub fn rounded(value: F64) -> Text {
  places = (2 - value.log10().floor()).to_int_clamped(0, 15)
  value.to_fixed(places).without_trailing_zeros().with_commas()
}
