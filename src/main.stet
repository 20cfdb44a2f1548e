// feeder-balance CONFIG [--date DATE]
import cli
import io
import settings
import time
import zone
import ./config { Config }
import ./day { Day, Window }
import ./gateways

// Balances a day of meter readings for each feeder, and uploads a report of the losses.
data Options {
  config: cli.File,
  date: time.Date?,  // the day to balance, if it isn't yesterday
}

Options is cli.Cli { config as "CONFIG", date as "--date YYYY-MM-DD" }

table Exit  | code: u8 {
  all_read  | 0
  bad_setup | 2
}

fn Exit.with_message(self, message: LogLine) -> u8 { io.report(@code, "feeder-balance: {message}") }

fn chosen_day(date: time.Date?, local: zone.Zone, now: Moment) -> Day? {
  Day.of(date else try local.to_local(now).date.plus_days(-1), local)
}

fn run(setup: Config, day: Day) -> u8 {
  window = Window { day, margin: u8(setup.rules.max_gap) }
  downloads = gateways.fetch_all(setup.gateways, window, setup.patience)
  Console.print("{day.date}: fetched {downloads.count(download => download is :file(_, _))}")
  Exit.all_read.code
}

fn main() -> u8 {
  options = cli.read<Options>("feeder-balance") catch e { return cli.report(e) }
  setup = settings.load(() => config.read(cli.given<Options>().config.path())) catch e {
    return Exit.bad_setup.with_message("{e}")
  }

  day = chosen_day(options.date, setup.time_zone, Clock.now())
    else return Exit.bad_setup.with_message("that date doesn't divide into 15-minute intervals")
  run(setup, day)
}
