// The command. Only this module reads or writes anything.
import cli
import io
import system
import ./calendar
import ./findings { Findings }
import ./grid
import ./inputs
import ./monthly_findings { MonthlyFindings }
import ./monthly_picture
import ./passes
import ./pausing
import ./picture
import ./survey { Survey }
import ./weather
import ./year_plan

// Maps bat passes per listening hour by wind and temperature, and finds the cheapest limits for
// pausing a turbine.
data Options {
  clicks: cli.File,                  // CSV of detector,time
  runs: cli.File,                    // CSV of detector,start,end
  weather: cli.File,                 // CSV of time,wind,temperature (m/s, °C)
  power: cli.File,                   // CSV of wind,power (m/s, kW)
  out: cli.File?,                    // save the SVG here instead of printing it
  target: pausing.Target = 90,       // percent of matched passes to cover
  gap: passes.Gap = 1s,              // a longer silence ends a pass
  interval: weather.Interval = 10m,  // the longest that a weather reading lasts
  wind_step: grid.Step = 0.5,        // a cell's width in m/s
  temperature_step: grid.Step = 2,   // a cell's height in °C
  crop_wind: findings.CropWind?,     // end the map's wind axis at this speed in m/s
  monthly: Bool,                     // choose limits for each month
  month_floor: year_plan.Floor?,     // percent of each month's passes to cover (0 by default)
  utc_offset: calendar.UtcOffset?,   // hours that the months' clock is ahead of UTC (0 by default)
}
  where monthly or month_floor is none, "--month-floor needs --monthly",
    monthly or utc_offset is none, "--utc-offset needs --monthly"

Options is cli.Cli { out as "-o --out" }

// A run that can't go on, with the message for the user.
data Failure { message: Text }

fn load<T: Owned>(
  file: cli.File,
  edit warnings: List<Text>,
  parse: fn(Str) -> T fails inputs.Invalid,
) -> T {
  text = io.read_text(file.path())
  contents = parse(text) catch e { fail Failure { message: "{file.text()}: {e.message}" } }
  if inputs.first_row_to_span_lines(text) is some(line) {
    // One file may serve as several of the inputs.
    warnings.push_unique(
      "{file.text()}: line {line}: a quoted cell spans lines, so any rows inside it are left out"
    )
  }

  contents
}

fn load_survey(options: Options, edit warnings: List<Text>) -> Survey {
  clicks = load(options.clicks, edit warnings, inputs.clicks)
  runs = load(options.runs, edit warnings, inputs.runs)
  Survey {
    detectors: survey.detectors_from(clicks, runs, options.gap),
    weather: load(options.weather, edit warnings, text => inputs.timeline(text, options.interval)),
    turbine: load(options.power, edit warnings, inputs.curve),
  }
}

fn protect_inputs(options: Options) {
  out = options.out else return
  for input in [options.clicks, options.runs, options.weather, options.power] {
    if io.is_same_file(out.path(), input.path()) {
      fail Failure { message: "--out would overwrite {input.text()}" }
    }
  }
}

fn run(options: Options) {
  protect_inputs(options)
  var file_warnings = List<Text>()
  given = load_survey(options, edit file_warnings)
  tally = given.tally(grid.Steps { wind: options.wind_step, temperature: options.temperature_step })
  for warning in findings.warnings(given, tally) + file_warnings {
    Log.line("batmap: warning: {system.unquoted_line(warning)}")
  }

  counts = tally
    else fail Failure { message: "no detector was running while the weather was known" }
  found = Findings(counts, options.target, options.crop_wind)
  (svg, summary) = if options.monthly {
    months = given.by_month(found.tally.grid, options.utc_offset else 0)
    monthly = MonthlyFindings(found, months, options.month_floor else 0)
    (monthly_picture.draw(monthly), monthly.summary())
  } else {
    (picture.draw(found), found.summary())
  }

  io.save_or_print(options.out?.path(), add => add(svg))
  io.print_error(summary)
}

pub fn main() -> u8 {
  // Otherwise a second --clicks would replace the first, whose passes would be lost.
  options = cli.read<Options>("batmap", reject_repeats: true) catch e { return cli.report(e) }
  run(options) catch e {
    message: Text = match e {
      Failure(failure) => failure.message
      io.Error(failure) => "{failure.unquoted()}"
    }

    return io.report(1, "batmap: {system.unquoted_line(message)}")
  }

  0
}
