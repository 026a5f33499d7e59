// The whole highway at a glance: where each trailer is, and which way its home lies.
import icons { Icon }
import time { Date }
import widgets/dialog
import widgets/tooltips
import ../../src/account
import ../../src/calendar
import ../../src/depots { Depot }
import ../../src/outlook { Outlook }
import ../../src/plan
import ../../src/sample
import ../../src/trailers
import ./layout { Shell }
import ./planned_runs { EmptyRuns, UncoveredLoads }
import ./special_trips { SpecialTrips }
import ./trailer_parts { Plate, SpareBadge, home_words, short_date, spare_words, tone, whereabouts }

view HighwayScreen() at "/highway" in Shell {
  live me = await Server.account.me()
  live highway = await Server.depots.list()
  live fleet = await Server.trailers.list()
  live planned = await Server.plan.current(none)
  live today = await Server.calendar.today()

  <title>"Highway"</title>
  <main class="flow">
    <h1>"The highway"</h1>
    if @fleet.is_empty() {
      if not @planned.loads.is_empty() { <UncoveredLoads loads={@planned.loads} today={@today}/> }
      <NothingYet is_manager={@me.is_manager} has_depots={not @highway.is_empty()}/>
    } else {
      <Totals fleet={@fleet}/>
      <div class="with-aside">
        <section class="card stack">
          <ol class="road">
            for depot in @highway {
              <DepotStop
                depot={depot}
                nearby={@fleet.filter(it => it.depot.id == depot.id)}
                today={@today}
              />
            }
          </ol>
          <Legend/>
        </section>
        <aside class="stack">
          <SpecialTrips
            trailers={@fleet}
            next_runs={@planned.next_runs}
            today={@today}
            desk={@me.desk}
          />
          <UncoveredLoads loads={@planned.loads} today={@today}/>
          <EmptyRuns wanted={@planned.empty_runs} today={@today} desk={@me.desk}/>
          <ForTheWorkshop fleet={@fleet} today={@today}/>
        </aside>
      </div>
    }
    <tooltips.Tooltips/>
  </main>
}

view NothingYet(is_manager: Bool, has_depots: Bool) {
  <div class="empty">
    <Icon name={icons.truck}/>
    <h2>"No trailers yet"</h2>
    if not is_manager {
      <p>"They'll show here once your fleet manager has listed them."</p>
    } else if has_depots {
      <p>"Give each trailer's home and inspection date."</p>
      <a class="button primary" href="/fleet">"List your trailers"</a>
    } else {
      <p>"List the depots in order, add the trailers, and then invite the dispatchers."</p>
      <a class="button primary" href="/depots">"List your depots"</a>
      <button
        class="link"
        on.click={
          detail = "Everyone will see its depots and trailers, until you remove them one by one."
          if await dialog.confirm("Load a sample fleet?", detail, accept: "Load the sample") {
            await Server.sample.load()
          }
        }
      >
        "Or try a sample fleet"
      </button>
    }
  </div>
}

view Totals(fleet: List<Outlook>) {
  live on_road = fleet.count(it => it.trailer.place is :on_run(_))
  live home = fleet.count(it => it.trailer.place is :standing(_) and it.days_from_home == 0)
  live stranded = fleet.count(it => it.needs_special_trip)
  live late = fleet.count(it => it.status is :late)

  <dl class="stats">
    <div><dt>"At home"</dt><dd>"{@home}"</dd></div>
    <div><dt>"At other depots"</dt><dd>"{fleet.size - @home - @on_road}"</dd></div>
    <div><dt>"On the road"</dt><dd>"{@on_road}"</dd></div>
    <div><dt>"Need a special trip"</dt><dd class.danger={@stranded > 0}>"{@stranded}"</dd></div>
    <div><dt>"Late for inspection"</dt><dd class.danger={@late > 0}>"{@late}"</dd></div>
  </dl>
}

view DepotStop(depot: Depot, nearby: List<Outlook>, today: Date) {
  <li>
    <div class="name">
      <a class="sign" href="/board/{depot.id}">{depot.name}<Icon name={icons.chevron_right}/></a>
    </div>
    <div class="tags">
      if nearby.is_empty() { <span class="muted">"Empty"</span> }
      for it in nearby.sorted_by(one => one.trailer.place is :on_run(_)) key it.trailer.id {
        <Tag it={it} today={today}/>
      }
    </div>
  </li>
}

view Tag(it: Outlook, today: Date) {
  live summary = "{whereabouts(it)}. {home_words(it, today)}. {spare_words(it.spare_days)}."

  <a
    class="tag tag-{tone(it.status)}"
    class.coming={it.trailer.place is :on_run(_)}
    href="/fleet/{it.trailer.id}"
    aria-label="{it.trailer.details.number}. {@summary}"
    data-tip={@summary}
  >
    <b>{it.trailer.details.number}</b>
    if it.days_from_home == 0 {
      <Icon name={icons.house}/>
    } else {
      <span>
        "{if it.home.position < it.depot.position { "↑" } else { "↓" }}{it.days_from_home}"
      </span>
    }
  </a>
}

view Legend() {
  <div class="row legend">
    <span><b>"↑2"</b> " home is two depots up"</span>
    <span class="tag coming">"On its way"</span>
    <span class="tag tag-warning">"Few days to spare"</span>
    <span class="tag tag-danger">"Out of time"</span>
  </div>
}

view ForTheWorkshop(fleet: List<Outlook>, today: Date) {
  live due = fleet.filter(it => it.days_from_home == 0 and it.status is not :on_track)

  <section class="card stack panel workshop">
    <h2><Icon name={icons.wrench}/>"For the workshops"</h2>
    if @due.is_empty() {
      <p class="muted">"No trailer at home is due in the next few days."</p>
    }
    <ul class="trailers">
      for it in @due key it.trailer.id {
        <li>
          <Plate trailer={it.trailer}/>
          <SpareBadge outlook={it}/>
          <small class="muted whole-line">
            "{whereabouts(it)}, due {short_date(it.trailer.details.inspection, today)}"
          </small>
        </li>
      }
    </ul>
  </section>
}
