// One depot's board, where its dispatchers spend the day.
import icons { Icon }
import locale
import time { Date }
import ../../src/account
import ../../src/board { Board }
import ../../src/outlook { Outlook }
import ../../src/people
import ../../src/plan
import ./layout { Shell }
import ./planned_runs { EmptyRuns }
import ./ranked_trailers { RankedTrailers }
import ./send_dialog { ChosenRun, SendDialog }
import ./special_trips { SpecialTrips }
import ./track { Track }
import ./traffic { Inbound, Outbound }
import ./trailer_parts { Plate, SpareBadge, days, home_words }
import ./waiting_loads { WaitingLoads }

view BoardScreen(id: Text, edit to: Text? = none) at "/board/{id}" in Shell {
  live me = await Server.account.me()
  live board = await Server.board.of_depot(id, @to)
  live planned = await Server.plan.current(id)
  var sending: ChosenRun? = none

  <title>"{@board.depot.name} depot"</title>
  <main class="flow">
    <header>
      <hgroup>
        <h1>"{@board.depot.name} depot"</h1>
        <p>
          "{locale.date(@board.today, :full)} · {@board.yard.size.with_noun("trailer", "trailers")} in the yard"
        </p>
      </hgroup>
      if not @board.may_dispatch {
        <span class="badge"><Icon name={icons.eye}/>"You're only looking"</span>
        if @me.is_manager {
          <button on.click={await Server.people.set_desk(@me.id, id)}>"Take this desk"</button>
        }
      }
    </header>
    <div class="with-aside">
      <div class="stack">
        <WaitingLoads board={@board} loads={@planned.loads} next_runs={@planned.next_runs}/>
        <section class="card stack">
          <h2>"Where is the load going?"</h2>
          <Destinations board={@board} on.pick={@to = if @to == value { none } else { value }}/>
          if @board.yard.is_empty() {
            <p class="empty">"There are no trailers in the yard."</p>
          } else if @board.ranking is none {
            <Yard trailers={@board.yard} today={@board.today} stops={@board.highway.size}/>
          }
          if @board.ranking is some(ranked) {
            <RankedTrailers
              ranking={ranked}
              next_runs={@planned.next_runs}
              today={@board.today}
              may_send={@board.may_dispatch}
              stops={@board.highway.size}
              on.send={@sending = ChosenRun { choice: value, to: ranked.to }}
            />
          }
          if @sending is some(run) {
            <SendDialog run={run} board={@board} loads={@planned.loads} on.close={@sending = none}/>
          }
        </section>
      </div>
      <aside class="stack">
        <SpecialTrips
          trailers={@board.yard}
          next_runs={@planned.next_runs}
          today={@board.today}
          desk={@me.desk}
        />
        <EmptyRuns wanted={@planned.empty_runs} today={@board.today} desk={@me.desk}/>
        <Inbound
          open_runs={@board.inbound}
          today={@board.today}
          may_dispatch={@board.may_dispatch}
        />
        <Outbound
          open_runs={@board.outbound}
          today={@board.today}
          may_dispatch={@board.may_dispatch}
        />
      </aside>
    </div>
  </main>
}

view Destinations(board: Board, on.pick: Text) {
  <div class="destinations" role="group" aria-label="Destination">
    for stop in board.highway {
      distance = (stop.position - board.depot.position).abs()
      <button
        class="plain"
        aria-label="To {stop.name}"
        aria-pressed={board.ranking?.to.id == stop.id}
        disabled={distance == 0}
        on.click={on.pick(stop.id)}
      >
        <span class="marker"></span>
        <b>{stop.name}</b>
        <small>
          if distance == 0 { "Here" } else { {days(distance)} }
        </small>
      </button>
    }
  </div>
}

view Yard(trailers: List<Outlook>, today: Date, stops: Int) {
  <hgroup>
    <h3>"In the yard"</h3>
    <p>"Pick a depot above to see which of these to send, loaded or empty."</p>
  </hgroup>
  <ul class="trailers yard">
    for it in trailers key it.trailer.id {
      <li>
        <Plate trailer={it.trailer}/>
        <div class="words">
          <b>
            if it.days_from_home == 0 { "At home" } else { "{days(it.days_from_home)} from home" }
          </b>
          <small>{home_words(it, today)}</small>
        </div>
        <Track
          stops={stops}
          from={it.depot.position}
          to={it.depot.position}
          home={it.home.position}
        />
        <div class="verdict"><SpareBadge outlook={it}/></div>
      </li>
    }
  </ul>
}
