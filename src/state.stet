// What the server saves, and the rules that it follows. Rows are held in memory, and each change is
// synced to a log on disk before the reply is sent.
import unicode
import server/members
import server/saved_state
import server/store
import ./roles { Role }

// A form shows the message that follows each `where`.
pub type UserName = Text
  where not it.is_blank() and it.char_count() <= 100, "Enter a name of up to 100 characters."

pub type DepotName = Text
  where not unicode.trim(it).is_empty() and it.char_count() <= 30,
    "Enter a name of up to 30 characters."

// Everyone who has been invited may see all of these rows.
pub type State {
  // By user id. Show these to others, and not email addresses.
  pub names: store.Table<Text, UserName> = store.Table(),

  // The ids of the open depots, in order. A closed depot keeps its name, for the log.
  pub highway: List<Text> = [],
  pub depot_names: store.Table<Text, DepotName> = store.Table(),
}

pub fn State.depot_name(self, id: Str) -> DepotName {
  @depot_names.get(id) else panic("a depot's name is never removed")
}

pub State is store.Tables

pub const database = saved_state.Database<State>.new()

// Users sign in with an email address that they've shown is theirs. Their session is in a cookie.
pub const store_options: saved_state.Options = saved_state.Options {
  members: members.Options {
    token_transport: :cookie,
    names: :confirmed_emails,
    // So that a fleet manager who leaves can be removed by another.
    top_role: Role.manager.rank(),
  },
}

pub State is saved_state.Stored {
  keeps_members = true
  keeps_jobs = true
  staff_role = Role.manager.rank()  // The lowest rank for an export that takes `Staff`.

  // This runs after every change, whichever mutation, job or sign-up made it. If a rule is broken,
  // nothing is saved.
  fn rules(before: State, after: State, edit tx: saved_state.Tx) {
    // A new table won't compile until it's listed here.
    State { names, highway, depot_names } = after
    is_manager = tx.role >= Role.manager.rank()

    // The first manager's own name is saved as their account is made.
    only_own_name = names.all_changes(before.names, (id, _, _) => id == tx.user_id)
    tx.guard_rule("only a fleet manager names people", is_manager or only_own_name)

    same_depots =
      highway == before.highway and depot_names.all_changes(before.depot_names, (_, _, _) => false)
    kept_depots = tx.keeps_rule("only a fleet manager lists the depots", is_manager or same_depots)
    proved require kept_depots
  }
}
