// What the server saves, and the rules that it follows. Rows are held in memory, and each change is
// synced to a log on disk before the reply is sent.
import server/members
import server/private_rows { Private, Reader }
import server/saved_state
import server/store
import ../share/map { NeighborhoodName, Tile }
import ./disclosure { Figures }
import ./request { Request, RequestIndexes }
import ./roles { Role }

// A form shows the message that follows each `where`.
pub type UserName = Text
  where not it.is_blank() and it.char_count() <= 100, "Enter a name of up to 100 characters."

pub type Minimum = Int where 2 <= it <= 1_000, "Choose a minimum from 2 to 1,000."

// A neighborhood, as it's saved.
pub data Place { name: NeighborhoodName, tile: Tile }

pub type CountTitle = Text
  where not it.is_blank() and it.char_count() <= 100, "Enter a title of up to 100 characters."

pub type Description = Text where it.char_count() <= 500, "Keep this to 500 characters."

// Something that the office counts. It takes requests while it's open.
pub data Count { title: CountTitle, description: Description, is_open: Bool }

// The owner of every private row. It isn't a user, since the analysts share the figures.
pub const office = "office"

pub type State {
  // By user id. Show these to others, and not email addresses.
  pub names: store.Table<Text, UserName> = store.Table(),
  pub neighborhoods: store.Table<Int, Place> = store.Table(),  // by id
  pub last_neighborhood_id: Int = 0,                           // An id is never used again.
  pub minimum: Minimum = 10,
  pub counts: store.Table<Text, Count> = store.Table(),              // by id
  pub figures: store.Table<Text, Private<Figures>> = store.Table(),  // by count
  // by id
  pub requests: store.Table<Text, Request, store.InMemory, RequestIndexes> = store.Table(),
}

pub State is store.Tables

pub fn State.figures_of(self, reader: Reader, count_id: Str) -> Figures {
  stored = @figures.get(count_id) else return Map()
  stored.read(reader) else Map()
}

pub fn State.put_figures(edit self, count_id: Str, take figures: Figures) {
  @figures.put(count_id, Private(office, figures))
}

pub const database = saved_state.Database<State>.new()

// Users sign in with an email address that they've shown is theirs. Their session is in a cookie.
pub const store_options: saved_state.Options = saved_state.Options {
  members: members.Options {
    token_transport: :cookie,
    names: :confirmed_emails,
    // So that an admin who leaves can be removed by another. Any admin can then demote or disable
    // the rest, so say that in your README.
    top_role: Role.admin.rank(),
  },
}

pub State is saved_state.Stored {
  keeps_members = true
  keeps_jobs = true
  staff_role = Role.analyst.rank()  // The lowest rank for an export that takes `Staff`.

  // This runs after every change, whichever mutation, job or sign-up made it. If a rule is broken,
  // nothing is saved. state.tests breaks each one on purpose.
  fn rules(before: State, after: State, edit tx: saved_state.Tx) {
    // A new table won't compile until it's listed here. Give it a rule, or write `name: _`.
    State { names, neighborhoods, last_neighborhood_id: _, minimum, counts, figures, requests } =
      after
    is_analyst = tx.role >= Role.analyst.rank()
    is_admin = tx.role >= Role.admin.rank()

    only_own_name = names.all_changes(before.names, (member_id, _, _) => member_id == tx.user_id)
    tx.guard_rule("only staff can set someone else's name", only_own_name or is_analyst)

    is_same_city = neighborhoods.all_changes(before.neighborhoods, (_, _, _) => false)
      and minimum == before.minimum
    tx.guard_rule("only an admin changes the map or the minimum", is_same_city or is_admin)

    are_same_counts = counts.all_changes(before.counts, (_, _, _) => false)
      and figures.all_changes(before.figures, (_, _, _) => false)
    tx.guard_rule("only an analyst changes a count or a figure", are_same_counts or is_analyst)

    are_own_choices = requests.all_changes(before.requests, (_, earlier, request) => {
      request?.is_as_requester_chose(earlier, tx.user_id) == true
    })

    tx.guard_rule("nobody asks, withdraws or accepts in someone else's name", are_own_choices)

    were_open = requests.all_old_rows(before.requests, request => request.status.is_open())
    tx.guard_rule("a request that's closed stays as it is", were_open)
  }
}
