// The ways to run the real main against two fake services, on a simulated network and clock that
// begins on 2027-03-01. The tests in command/ use them, and have a file for each subject.
import server/scenarios { CommandResult, Peers, move_clock, peer_address, run_command, write_file }
import ./command/fakes { Fakes }
import ./command/printed { bridge_of }
import ./samples { day, decisions_file }

with scenarios
with Peers = Fakes()

pub fn with_services(story: fn()) {
  variables: [Str] = [
    "SHOP_URL={peer_address("shop")}",
    "SHOP_TOKEN=shop-token",
    "PROCESSOR_URL={peer_address("processor")}",
    "PROCESSOR_TOKEN=processor-token",
  ]
  scenarios.run(main, autostart: false, settings: variables, story)
}

// The clock only moves by whole milliseconds, and mustn't stop just short.
pub fn set_clock(to: Moment) { move_clock(Duration.from_ms(to.ms() - Clock.now().ms())) }

pub fn november(options: Str = "", read_at: Moment = day(7)) -> CommandResult {
  set_clock(read_at)
  run_command("2026-11 {options}")
}

// Writes the decisions file, from rows that begin with their months, and returns its option.
pub fn decisions_option(rows: [Text]) -> Text {
  write_file("decisions.csv", decisions_file(rows))
  "--decisions decisions.csv"
}

// Runs November with these rows, which are for November too.
pub fn deciding(rows: [Str], options: Str = "", read_at: Moment = day(7)) -> CommandResult {
  november("{decisions_option(rows.map(row => "2026-11,{row}"))} {options}", read_at)
}

// Runs both months with these rows, each of which begins with its month.
pub fn both_months(rows: [Text] = [], options: Str = "") -> (CommandResult, CommandResult) {
  flags = "{decisions_option(rows)} {options}"
  (november(flags), run_command("2026-12 {flags}"))
}

test "a month with no records is explained" {
  with_services(() => {
    run = run_command(each("2020-06", "2020-06 --currency EUR"))
    expect run.exit_code == 0 and bridge_of(run).size == 2
  })
}

test "a wrong argument or setting is refused" {
  with_services(() => {
    run = run_command(
      each(
        "",
        "2027-13",
        "9999-12",
        "2027-01 --zone Mars",
        "2027-01 --margin 5",
        "2027-01 --lag=-1",
        "SHOP_URL=nowhere 2027-01",
        "PROCESSOR_TOKEN= 2027-01",
      )
    )
    expect run.exit_code == 2 and run.stdout == "" and run.stderr != ""
  })
}
