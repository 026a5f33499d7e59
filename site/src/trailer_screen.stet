// One trailer: how it stands, what has been changed, and where it has been.
import calls
import icons { Icon }
import locale
import router
import widgets/dialog
import widgets/menus { Menu, MenuItem }
import ../../src/account
import ../../src/calendar
import ../../src/changes
import ../../src/depots { Depot }
import ../../src/outlook { Outlook }
import ../../src/run_log
import ../../src/trailers
import ./change_table { ChangeTable }
import ./layout { Shell }
import ./log_screen { RunTable }
import ./special_trips { SendHomeButton }
import ./trailer_forms { CorrectionDialog, DetailsDialog, InspectionDialog }
import ./trailer_parts { days, spare_words, tone, whereabouts }

view TrailerScreen(id: Text, before: Text? = none) at "/fleet/{id}" in Shell {
  live me = await Server.account.me()
  live it = await Server.trailers.one(id)
  live highway = await Server.depots.list()
  live logged = await Server.changes.of_trailer(id)
  live history = await Server.run_log.page(id, before)
  live today = await Server.calendar.today()

  <title>{@it.trailer.details.number}</title>
  <main class="flow">
    <header>
      <hgroup>
        <h1><span class="plate">{@it.trailer.details.number}</span></h1>
        <p><a href="/board/{@it.depot.id}">{whereabouts(@it)}</a></p>
      </hgroup>
      <SendHomeButton it={@it} today={@today} desk={@me.desk}/>
      if @me.is_manager { <ManagerButtons it={@it} highway={@highway}/> }
    </header>
    if @it.needs_special_trip {
      <p class="alert danger">"It needs a special trip to {@it.home.name}."</p>
    }
    <Facts it={@it}/>
    <hgroup class="new-part"><h2>"Its changes"</h2><p>"Newest first, in Japan time."</p></hgroup>
    <ChangeTable logged={@logged}/>
    <h2>"Its runs"</h2>
    <RunTable runs={@history.runs} today={@today}/>
    <nav class="row">
      if before is not none { <a href="/fleet/{id}">"Newest runs"</a> }
      if @history.next is some(next) {
        <a href="/fleet/{id}?before={next}" class="end">"Older runs"</a>
      }
    </nav>
  </main>
}

view Facts(it: Outlook) {
  <dl class="stats">
    <div>
      <dt>"Home workshop"</dt>
      <dd>{it.home.name}</dd>
      if it.days_from_home > 0 { <dd>"{days(it.days_from_home)} from {it.depot.name}"</dd> }
    </div>
    <div>
      <dt>"Inspection"</dt>
      <dd>{locale.date(it.trailer.details.inspection)}</dd>
      if it.last_inspected is some(day) { <dd>"Last inspected {locale.date(day)}"</dd> }
    </div>
    <div><dt>"Outlook"</dt><dd class={tone(it.status)}>{spare_words(it.spare_days)}</dd></div>
  </dl>
}

type Errand = inspection | details | correction

view ManagerButtons(it: Outlook, highway: List<Depot>) {
  live decision = calls.deciding_on(it.trailer)
  live is_standing = it.trailer.place is :standing(_)
  var errand: Errand? = none

  action remove() {
    skip if running

    question = "Remove {it.trailer.details.number} from the fleet?"
    if await dialog.confirm(
      question,
      "Its runs stay in the log.",
      accept: "Remove",
      is_destructive: true,
    ) {
      await Server.trailers.remove(@decision.seen)
      router.push("/fleet")
    }
  }

  if @is_standing and it.days_from_home == 0 {
    <button class="primary" on.click={@errand = :inspection}>"Record inspection"</button>
  }
  <button on.click={@errand = :details}>"Edit"</button>
  if @is_standing {
    <Menu class="icon" aria-label="More">
      view label() { <Icon name={icons.ellipsis}/> }
      <MenuItem on.click={@errand = :correction}>"Correct where it stands"</MenuItem>
      <MenuItem on.click={remove()}>"Remove from the fleet"</MenuItem>
    </Menu>
  }
  if @errand is some(errand) {
    match errand {
      :inspection => <InspectionDialog trailer={it.trailer} on.close={@errand = none}/>
      :details => <DetailsDialog trailer={it.trailer} highway={highway} on.close={@errand = none}/>
      :correction => <CorrectionDialog
        trailer={it.trailer}
        highway={highway}
        on.close={@errand = none}
      />
    }
  }
}
