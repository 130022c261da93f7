// The command. Only this module reads or writes anything.
import cli
import io
import system
import ./calendar
import ./cropping
import ./findings { Findings, PairFindings }
import ./grid
import ./inputs { Source }
import ./monthly_findings { MonthlyFindings }
import ./monthly_picture
import ./passes
import ./pausing
import ./picture
import ./summary
import ./survey { Survey }
import ./warnings
import ./weather
import ./year_plan

// Maps bat passes per listening hour by wind and temperature, and finds the cheapest limits for
// pausing a turbine.
data Options {
  clicks: cli.File,                  // CSV of detector,time
  runs: cli.File,                    // CSV of detector,start,end
  weather: cli.File,                 // CSV of time,wind,temperature (m/s, °C)
  power: cli.File,                   // CSV of wind,power (m/s, kW)
  out: cli.File?,                    // save the SVG here instead of printing it
  target: pausing.Target = 90,       // percent of matched passes to cover
  gap: passes.Gap = 1s,              // a longer silence ends a pass
  interval: weather.Interval = 10m,  // the longest that a weather reading lasts
  wind_step: grid.Step = 0.5,        // a cell's width in m/s
  temperature_step: grid.Step = 2,   // a cell's height in °C
  crop_wind: cropping.CropWind?,     // end the map's wind axis at this speed in m/s
  monthly: Bool,                     // choose limits for each month
  month_floor: year_plan.Floor?,     // percent of each month's passes to cover (0 by default)
  utc_offset: calendar.UtcOffset?,   // hours that the months' clock is ahead of UTC (0 by default)
}
  where monthly or month_floor is none, "--month-floor needs --monthly",
    monthly or utc_offset is none, "--utc-offset needs --monthly"

Options is cli.Cli { out as "-o --out" }

// A run that can't go on, with the message for the user.
data Failure { message: Text }

fn load<T: Owned>(file: cli.File, parse: fn(Str) -> T fails inputs.Invalid) -> (T, Source) {
  text = io.read_text(file.path())
  contents = parse(text) catch e { fail Failure { message: "{file.text()}: {e.message}" } }
  (contents, Source(file.text(), text))
}

fn load_survey(options: Options) -> (Survey, List<Source>) {
  (clicks, clicks_file) = load(options.clicks, inputs.clicks)
  (runs, runs_file) = load(options.runs, inputs.runs)
  detectors = survey.detectors_from(clicks, runs, options.gap)
  (timeline, weather_file) = load(options.weather, text => inputs.timeline(text, options.interval))
  (turbine, power_file) = load(options.power, inputs.curve)
  given = Survey { detectors, weather: timeline, turbine }
  (given, [clicks_file, runs_file, weather_file, power_file])
}

fn protect_inputs(options: Options) {
  out = options.out else return
  for input in [options.clicks, options.runs, options.weather, options.power] {
    if io.is_same_file(out.path(), input.path()) {
      fail Failure { message: "--out would overwrite {input.text()}" }
    }
  }
}

fn run(options: Options) {
  protect_inputs(options)
  (given, sources) = load_survey(options)
  tally = given.tally(grid.Steps { wind: options.wind_step, temperature: options.temperature_step })
  for warning in warnings.all(given, tally, sources) {
    Log.line("batmap: warning: {system.unquoted_line(warning)}")
  }

  counts = tally
    else fail Failure { message: "no detector was running while the weather was known" }
  whole = Findings(counts, options.target)
  (svg, words) = if options.monthly {
    months = given.by_month(whole.tally.grid, options.utc_offset else 0)
    found = MonthlyFindings(whole, months, options.month_floor else 0, options.crop_wind)
    (monthly_picture.draw(found), summary.of_months(found))
  } else {
    found = PairFindings(whole, options.crop_wind)
    (picture.draw(found), summary.of_pair(found))
  }

  io.save_or_print(options.out?.path(), add => add(svg))
  io.print_error(words)
}

pub fn main() -> u8 {
  // Otherwise a second --clicks would replace the first, whose passes would be lost.
  options = cli.read<Options>("batmap", reject_repeats: true) catch e { return cli.report(e) }
  run(options) catch e {
    message: Text = match e {
      Failure(failure) => failure.message
      io.Error(failure) => "{failure.unquoted()}"
    }

    return io.report(1, "batmap: {system.unquoted_line(message)}")
  }

  0
}
