// The one way to change a farm, and the routes that list its changes.
import error
import json { Json }
import server/http { Request, Response, SignedIn }
import server/members { Member, Members }
import server/private_rows { Private }
import server/saved_state { Tx }
import server/verbs { Verbs }
import ./access { Action, Viewer }
import ./field_history
import ./events { Entry, Event }
import ./farm { Farm }
import ./state { database, State }
import ./units { Season, longest_table }

pub fn add_routes(edit router: http.Router<Text>) {
  router.read("GET /farmers/:farmer/history", list)

  // Each page takes about 25 MB for each full history that the land has been through.
  router.with(http.Options { memory: 2 << 30 }, group => {
    group.read("GET /farmers/:farmer/fields/:id/history", list_for_field)
  })
}

// For routes that may change several farms. The usual limits allow for only one of the largest.
pub const several_farms = http.Options { cpu: 20s, memory: 2 << 30 }

// A change to one farm that's under way.
pub type Change {
  pub readonly id: Text,  // the id that its entry will have
  pub readonly season: Season,
  pub readonly farmer_name: Text,  // as they wrote it, whatever case the request used
  pub farm: Farm,
  viewer: Viewer,
}

// Fails unless the caller may do `action` on the farm of the member who is named `farmer`. The
// change counts in the current season, unless an agronomist names an earlier one, which has to
// be within the reach of the longest table.
pub fn begin(
  state: State,
  edit tx: Tx,
  farmer: Str,
  action: Action,
  named: Season? = none,
) -> Change {
  begin_for(state, edit tx, tx.members.by_name(farmer), action, named)
}

// The same, for a member who has been looked up already.
pub fn begin_for(
  state: State,
  edit tx: Tx,
  farmer: Member?,
  action: Action,
  named: Season? = none,
) -> Change {
  viewer = access.writer_for(state, tx, farmer)
  viewer.permit(action)

  current = state.current_season()
  season = named else current
  if season > current {
    fail error.conflict("the current season is {current}", code: "future_season")
  }

  if season < current { viewer.permit(:correct) }
  if current - season > longest_table {
    fail error.conflict(
      "the current season is {current}, and a late record can go back only {longest_table}",
      code: "distant_season",
    )
  }

  Change {
    id: tx.new_id(),
    season,
    farmer_name: error.found(farmer).name,
    farm: viewer.farm(state).into_owned(),
    viewer,
  }
}

pub fn Change.farmer_id(self) -> Str { @viewer.farmer_id() }

pub fn Change.permit(self, action: Action) { @viewer.permit(action) }

pub fn Change.entry(self, state: State, id: Str) -> Entry {
  @viewer.entry(error.found(state.history.get((@viewer.farmer_id(), id))))
}

// Saves the farm along with its new entry, and replies with that entry.
pub fn Change.save(take self, edit state: State, tx: Tx, take event: Event) -> Response {
  owner: Text = @viewer.farmer_id()
  entry = Entry { at: tx.now, by: tx.user_id, season: @season, event }
  state.history.insert((owner, @id), Private(owner, entry))
  state.farms.put(owner, Private(owner, Frozen.of(take @farm)))
  http.json_of(201, view(@id, entry, tx.members))
}

data EntryView is Json { id: Text, at: Moment, by: Text, season: Season, event: Event }

fn view(id: Str, entry: Entry, all: Members) -> EntryView {
  author = all.get(entry.by) else panic("members are never removed")
  EntryView { id, at: entry.at, by: author.name, season: entry.season, event: entry.event }
}

type PageSize = Int where 1 <= it <= 200
data Wanted is http.Query { from: Text = "", limit: PageSize = 50 }

data HistoryPage { entries: List<EntryView>, next: Text? }
HistoryPage is Json { writes_null = true }

// Lists the newest entries first.
fn list(caller: SignedIn<Text>, farmer: Str, wanted: Wanted) -> HistoryPage {
  // The state is read first, so that the members include every entry's author.
  state = database.state()
  all = database.members()
  viewer = access.viewer_for(state, caller, all.by_name(farmer))
  rows = state.history.all().under(viewer.farmer_id()).reversed()
  page =
    rows.page(wanted.from, wanted.limit, ((_, id), stored) => view(id, viewer.entry(stored), all))
  HistoryPage { entries: page.items, next: page.next }
}

// The same, for one field and those that it was made from. If the land has changed hands, that
// takes in entries from each of its other farms that the caller may see.
fn list_for_field(
  caller: SignedIn<Text>,
  request: Request,
  farmer: Str,
  id: Str,
  wanted: Wanted,
) -> HistoryPage {
  state = database.state()
  all = database.members()
  request.compute(() => {
    viewer = access.viewer_for(state, caller, all.by_name(farmer))
    _ = viewer.farm(state).field(id)  // This fails unless the farm has the field now.

    rows = field_history.entries_about(state, id).all().under(id).reversed()
    page = rows.page<EntryView>(wanted.from, wanted.limit, ((_, entry_id), farmer_id) => {
      owner = all.get(farmer_id) else panic("members are never removed")
      stored = state.history.get((farmer_id, entry_id)) else panic("the key is from an index")
      view(entry_id, try access.entry_for(state, caller, owner, stored), all)
    })

    HistoryPage { entries: page.items, next: page.next }
  })
}
