// shadow [DAY]
//
// Replays a news day through the old homepage module and the new placement, and compares them.
import cli
import glue
import io
import system
import ./day { Day }
import ./events
import ./layout { Edition }
import ./legacy
import ./placer { Margin, Policy }
import ./refresh { MaxAge, Stay }
import ./replay { Replay }
import ./report { Report }

// Replays a news day through the old homepage placement and the new one, and shows each page that
// differs, with the reason for every move.
data Options {
  day: cli.File?,                    // the day's events, in place of the invented day
  edition: Edition?,                 // show only this edition
  summary: Bool,                     // show only the day's totals
  story: Text?,                      // show only where this story has been, and for how long
  stay: Stay = placer.default_stay,  // the minimum stay in a slot
  // how far a story has to outscore another to take its slot
  margin: Margin = placer.default_margin,
  // let a story swap with one above it that it outscores by more than this
  overtake: Margin?,
  // take a story off the page at this age, once its stay is over, unless it's pinned or breaking
  max_age: MaxAge?,
}
  where story is none or (edition is none and not summary),
    "--story can't go with --edition or --summary"

Options is cli.Cli {
  day as "DAY",
  edition as "--edition",
  story as "--story NAME",
  stay as "--stay MINUTES",
  margin as "--margin PERCENT",
  overtake as "--overtake PERCENT",
  max_age as "--max-age MINUTES"
}

data Failure { exit_code: u8, message: Text }

const invented_day: Str = embed "../days/storm-day.txt"

fn day_text(file: cli.File?) -> Text {
  named = file else return invented_day
  io.read_text(named.path()) catch e { fail Failure { exit_code: 2, message: "{e}" } }
}

fn read_day(file: cli.File?) -> Day {
  text = day_text(file)
  Day.parse(text) catch e {
    fail Failure { exit_code: 2, message: "line {e.number}: {e.message}" }
  }
}

fn compare(news_day: Day, options: Options) -> Text {
  policy = Policy {
    stay: options.stay,
    margin: options.margin,
    overtake: options.overtake,
    max_age: options.max_age,
  }

  editions = Edition.all.filter(edition => options.edition is none or options.edition == edition)
  var comparison = Report.new(policy, editions), both_sides = Replay.new(policy)
  both_sides.run(news_day, frame => comparison.add(frame))
  if options.story is some(story) {
    trail = both_sides.trail(story)
      else fail Failure { exit_code: 2, message: "the day has no story named {story}" }
    return report.trail_table(trail)
  }

  if options.summary { comparison.summary() } else { comparison.timeline + comparison.summary() }
}

fn python_failure(problem: Str) -> Failure {
  Failure { exit_code: 1, message: "the Python module went wrong: {problem}" }
}

fn run(options: Options) {
  news_day = read_day(options.day)
  output = compare(news_day, options) catch e {
    fail match e {
      Failure(failure) => failure
      glue.LibraryError(error) => python_failure(error.message)
      legacy.WrongAnswer(wrong) => python_failure("at {events.clock(wrong.at)}, {wrong.problem}")
    }
  }

  io.with_stdout(add => add(output)) catch e {
    fail Failure { exit_code: 3, message: "the output is incomplete: {e}" }
  }
}

fn main() -> u8 {
  options = cli.read<Options>("shadow") catch e { return cli.report(e) }
  run(options) catch failure {
    return io.report(failure.exit_code, "shadow: {system.unquoted_line(failure.message)}")
  }

  0
}
