// What the scenes share. Each starts on 1 March 2027, at six in the evening in Japan.
import calls { ExportCall, Seen }
import test_tabs { BrowserTab, css }
import time { Date }
import server/scenarios { TestClient, move_clock }
import ./account { signed_in }
import ./bookings
import ./depots
import ./keeping { Keeping }
import ./outlook { Outlook, Trailer }
import ./people { invited }
import ./records { DepotName, Details }
import ./run_log { LoggedRun }
import ./runs
import ./trailers

pub data Company { manager: TestClient, depots: Map<Text, Text> }

pub fn company(
  highway: [DepotName] = ["Tokyo", "Shizuoka", "Nagoya", "Osaka", "Okayama"],
) -> Company {
  manager = signed_in("admin")
  var ids = Map<Text, Text>()
  for name in highway { ids[name] = manager.send(Server.depots.add(name)) }

  Company { manager, depots: ids }
}

pub fn three_depots() -> Company { company(highway: ["Tokyo", "Nagoya", "Osaka"]) }

pub fn four_depots() -> Company { company(highway: ["Tokyo", "Shizuoka", "Nagoya", "Osaka"]) }

// Two trailers stand at Nagoya, and both are due at Osaka. J is due sooner, so it ranks first.
pub fn j_and_k() -> Company {
  firm = four_depots()
  firm.add_trailer("J", "Nagoya", "Osaka", 10)
  firm.add_trailer("K", "Nagoya", "Osaka", 20)
  firm
}

// Two loads for today wait at Nagoya. J is planned for the rice, and K for the tea.
pub fn rice_and_tea() -> Company {
  firm = j_and_k()
  di = firm.dispatcher("di", "Nagoya")
  for cargo in ["rice", "tea"] { firm.book_at_nagoya(di, cargo, 1) }

  firm
}

// Call this first, to start at the same hour on another day, such as "2027-01-09".
pub fn move_clock_to(day: Str) { move_clock(24h * time.days_between(march(1), date(day))) }

pub fn date(text: Str) -> Date { Date.parse(text) else panic("no such day") }

pub fn march(day: Int) -> Date { Date.of(2027, 3, day) else panic("no such day") }

pub fn Company.depot(self, name: Str) -> Text { @depots.get(name) else panic("no such depot") }

// `due` is a day in March. Returns the trailer's id.
pub fn Company.add_trailer(self, number: Str, at: Str, home: Str, due: Int) -> ignorable Text {
  @add_trailer_due(number, at, home, "{march(due)}")
}

pub fn Company.add_trailer_due(self, number: Str, at: Str, home: Str, due: Str) -> ignorable Text {
  details = Details { number, home: @depot(home), inspection: date(due) }
  @manager.send(Server.trailers.add(details, @depot(at)))
}

pub fn Company.outlook(self, number: Str) -> Outlook {
  fleet = @manager.send(Server.trailers.list())
  fleet.first_where(it => it.trailer.details.number == number) else panic("no such trailer")
}

pub fn Company.seen(self, number: Str) -> Seen<Trailer> { Seen.of(@outlook(number).trailer) }

// The load that a screen which has caught up shows it kept for.
pub fn Company.kept_load_id(self, number: Str) -> Text? { @outlook(number).kept_for?.id }

pub fn Company.id(self, number: Str) -> Text { @outlook(number).trailer.id }

// As the depot is listed now.
pub fn Company.closing(self, name: Str) -> ExportCall<()> {
  listed = @manager.send(Server.depots.list()).first_where(it => it.id == @depot(name))
  Server.depots.close(Seen.of(listed else panic("it has closed")))
}

pub fn Company.dispatcher(self, name: Str, at: Str) -> TestClient {
  (client, id) = invited(name)
  @manager.send(Server.people.set_desk(id, @depot(at)))
  client
}

pub fn Company.load(self, number: Str, to: Str, reason: Str = "") -> ExportCall<()> {
  Server.runs.send_load(@seen(number), @kept_load_id(number), @depot(to), "", reason)
}

pub fn Company.empty_run(self, number: Str, to: Str, reason: Str = "") -> ExportCall<()> {
  Server.runs.send_empty(@seen(number), @kept_load_id(number), @depot(to), reason)
}

pub fn Company.special_trip(self, number: Str) -> ExportCall<()> {
  Server.runs.send_home(@seen(number), @kept_load_id(number))
}

// `day` is a day in March.
pub fn Company.booking(self, from: Str, to: Str, day: Int, cargo: Str = "") -> ExportCall<Text> {
  Server.bookings.book(@depot(from), @depot(to), march(day), cargo)
}

// Books a load from Nagoya to Osaka, and returns its id.
pub fn Company.book_at_nagoya(self, by: TestClient, cargo: Str, day: Int) -> ignorable Text {
  by.send(@booking("Nagoya", "Osaka", day, cargo: cargo))
}

pub fn Company.booked_load(self, id: Str, on: Str, reason: Str = "") -> ExportCall<()> {
  Server.runs.send_booked(id, @seen(on), @kept_load_id(on), reason)
}

pub fn Company.keeping(self, load: Str, number: Str, in_place_of: Str? = none) -> ExportCall<()> {
  shown = Keeping { load, trailer: in_place_of.map(it => @id(it)) }
  Server.keeping.keep(Seen.of(shown), @id(number))
}

pub fn Company.letting_go(self, load: Str, number: Str) -> ExportCall<()> {
  Server.keeping.let_go(Seen.of(Keeping { load, trailer: @id(number) }))
}

pub fn Company.run_of(self, number: Str) -> Text {
  :on_run(id) = @outlook(number).trailer.place else panic("it isn't on the road")
  id
}

// Newest first.
pub fn Company.runs(self) -> List<LoggedRun> { @manager.send(Server.run_log.page(none, none)).runs }

// Each run, as in "J to Osaka: rice".
pub fn Company.logged(self) -> List<Text> {
  @runs().map(it => "{it.number} to {it.to}: {it.cargo}")
}

// Each kept trailer and its load's note, as in "K for rice".
pub fn Company.kept(self) -> List<Text> {
  @manager.send(Server.trailers.list())
    .filter_map(it => it.kept_for.map(load => "{it.trailer.details.number} for {load.cargo}"))
    .sorted()
}

// ## Screens

pub fn Company.board_of(self, name: Str, at: Str) -> BrowserTab {
  @dispatcher(name, at).open_tab("/board/{@depot(at)}")
}

// As someone with no desk sees them, so with no buttons.
fn Company.texts_at(self, address: Str, selector: Str) -> List<Text> {
  tab = @manager.open_tab(address)
  found = tab.texts(css(selector))
  tab.close()
  found
}

// `list` is a selector, such as ".special-trips".
pub fn Company.on_board(self, depot: Str, list: Str) -> List<Text> {
  @texts_at("/board/{@depot(depot)}", "{list} li")
}

pub fn Company.on_highway(self, list: Str) -> List<Text> { @texts_at("/highway", "{list} li") }

pub fn Company.loads_at(self, depot: Str) -> List<Text> { @on_board(depot, ".waiting") }

// Each suggested trailer's number, followed by its next planned run if it has one.
pub fn Company.suggested(self, from: Str, to: Str) -> List<Text> {
  @texts_at("/board/{@depot(from)}?to={@depot(to)}", ".suggested :is(.plate, .next-run)")
}
