// The ways that every screen shows a trailer.
import locale
import time { Date }
import ../../src/outlook { KeptLoad, Outlook, Status, Trailer }

pub fn days(count: Int) -> Text { count.with_noun("day", "days") }

// A date with no year reads as this year's, so any other has to give it.
pub fn short_date(day: Date, today: Date) -> Text {
  locale.date(day, if day.year == today.year { :month_and_day } else { :medium })
}

pub fn spare_words(spare_days: Int) -> Text {
  if spare_days < 0 { return "{days(-spare_days)} late" }
  if spare_days == 0 { "No days to spare" } else { "{days(spare_days)} to spare" }
}

pub fn whereabouts(it: Outlook) -> Text {
  if it.trailer.place is :on_run(_) { return "On the road to {it.depot.name}" }
  if it.days_from_home == 0 { "Home at {it.depot.name}" } else { "At {it.depot.name}" }
}

pub fn home_words(it: Outlook, today: Date) -> Text {
  "Due at {it.home.name} on {short_date(it.trailer.details.inspection, today)}"
}

pub fn load_words(to: Str, day: Date, cargo: Str, today: Date) -> Text {
  "load to {to} on {short_date(day, today)}{if cargo.is_blank() { "" } else { " ({cargo})" }}"
}

// For any dialog that sends a kept trailer on another run.
pub fn kept_warning(number: Str, load: KeptLoad, today: Date) -> Text {
  name = load_words(load.to, load.day, load.cargo, today)
  "{number} is kept for the {name}. Sending it ends that."
}

pub table tone(status: Status) -> Literal {
  :late or :must_leave => "danger"
  :urgent or :due_soon => "warning"
  :on_track            => "calm"
}

pub view Plate(trailer: Trailer) {
  <a class="plate" href="/fleet/{trailer.id}">{trailer.details.number}</a>
}

pub view SpareBadge(outlook: Outlook) {
  <span class="badge {tone(outlook.status)}">{spare_words(outlook.spare_days)}</span>
}
