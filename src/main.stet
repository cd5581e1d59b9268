// pinrank, the command that drives the library. It replays one file, and prints one report.
import cli
import io
import pinball { Circuit, Days, History }
import system
import time { Date }
import zone
import ./report

// Ranks the players of a pinball circuit, from a JSON file of its rules, events and absences.
data Options {
  exact: Bool,  // print points as exact fractions
  command: Command,
}

type Command =
  | standings(file: cli.File, When)  // print the standings
  | results(file: cli.File, event: Text)  // print an event's value, and what each player won
  | entries(file: cli.File, event: Text)  // print an event's players by the ranks they enter on
  | fading(file: cli.File, Window)  // print the points that are about to fade
  | target(file: cli.File, event: Text, When)  // print the finishes that reach the invitation line
  | seats(file: cli.File, event: Text)  // print who gets a championship's seats

data When {
  on: Date?,  // the day to report on, which is today if it's left out
}

data Window {
  on: Date?,        // the day to look ahead from, which is today if it's left out
  days: Days = 90,  // how many days to look ahead
}

type PastCalendar {}

PastCalendar is Shown {
  fn text(self) -> Text { "--days reaches past the year 9999" }
}

Options is cli.Cli { command as "COMMAND" }
When is cli.Cli { on as "--on DATE" }
Window is cli.Cli { on as "--on DATE" }

fn load(file: cli.File) -> Circuit { Circuit.replay(History.from_json(io.read(file.path()))) }

fn or_today(date: Date?) -> Date {
  date else zone.local(system.time_zone()).to_local(Clock.now()).date
}

fn answer(options: Options) -> Text {
  style: report.Style = if options.exact { :exact } else { :rounded }
  match options.command {
    :standings(file, when) => report.standings(load(file), or_today(when.on), style)
    :results(file, event) => report.results(load(file), event, style)
    :entries(file, event) => report.entries(load(file), event)
    :fading(file, window) => {
      today = or_today(window.on)
      last_day = today.plus_days(window.days) else fail PastCalendar {}
      report.fading(load(file), today, last_day, style)
    }
    :target(file, event, when) => report.target(load(file), event, or_today(when.on), style)
    :seats(file, event) => report.seats(load(file), event, style)
  }
}

fn complain(exit_code: u8, message: Str) -> u8 {
  io.report(exit_code, "pinrank: {system.unquoted_line(message)}")
}

fn main() -> u8 {
  options = cli.read<Options>("pinrank") catch e { return cli.report(e) }
  text = answer(options) catch e {
    return match e {
      io.Error(_) | zone.UnknownZone(_) | PastCalendar(_) => complain(2, "{e}")
      else => complain(1, "{e}")
    }
  }

  io.with_stdout(print => print(text)) catch e { return complain(3, "output was lost: {e}") }
  0
}
