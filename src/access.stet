// Who may do what. Handlers look inside farms only through these functions, and don't test the
// caller themselves.
import error
import server/http { SignedIn }
import server/members { Member }
import server/private_rows { Private, Reader }
import server/saved_state { Tx }
import ./events { Entry }
import ./farm { Farm }
import ./state { Role, State }

pub type Action = register_land | move_land | record_work | correct | issue_bags | cancel

// Anyone who is let in to a farm may see all of it.
table may(role: Role, action: Action) -> Bool {
  :agronomist | :register_land or :move_land or :record_work or :correct or :cancel => true
  :clerk      | :issue_bags or :cancel => true
  :farmer     | :record_work           => true
  _           | _                      => false
}

pub fn require_agronomist(state: State, tx: Tx) {
  if state.role_of(tx.user_id) is not :agronomist {
    fail error.forbidden("only an agronomist may do that", code: "not_allowed")
  }
}

// An agronomist who farms could raise their own allowance by changing a crop or a product.
pub fn require_landless_agronomist(state: State, tx: Tx) {
  require_agronomist(state, tx)
  own = writer_for(state, tx, tx.members.get(tx.user_id)).farm(state)
  if not own.fields.is_empty() {
    fail error.forbidden(
      "an agronomist who has a field can't change the catalog, so ask one who has no land",
      code: "not_allowed",
    )
  }
}

// Someone who has been let in to one farm, and their role there.
pub check Viewer { reader: Reader, role: Role }

pub fn viewer_for(state: State, caller: SignedIn<Text>, farmer: Member?) -> Viewer {
  claim if succeeds {
    is_rightful(state, caller.id, result) and farmer?.id == result.reader.owner
  }

  claim succeeds == is_welcome(state, caller.id, farmer)

  farmer_id = error.found(farmer).id
  role = error.found(state.role_on(farmer_id, caller.id))
  Viewer { reader: private_rows.read_as(farmer_id), role }
}

// The same inside a change, where a handler can't choose who is asking.
pub fn writer_for(state: State, tx: Tx, farmer: Member?) -> Viewer {
  claim if succeeds {
    is_rightful(state, tx.user_id, result) and farmer?.id == result.reader.owner
  }

  claim succeeds == is_welcome(state, tx.user_id, farmer)

  farmer_id = error.found(farmer).id
  role = error.found(state.role_on(farmer_id, tx.user_id))
  Viewer { reader: private_rows.read_as(farmer_id), role }
}

// **A farm is only for its farmer and the staff, and nobody is staff on their own farm.**
spec fn is_rightful(state: State, user_id: Str, viewer: Viewer) -> Bool {
  if viewer.reader.owner == user_id {
    viewer.role is :farmer
  } else {
    viewer.role is not :farmer and state.roles.row(user_id) == viewer.role
  }
}

spec fn is_welcome(state: State, user_id: Str, farmer: Member?) -> Bool {
  farmer is some(it)
    and (it.id == user_id or state.roles.row(user_id) is some(:clerk | :agronomist))
}

// **Another farmer's refusal is the same as if there were no such farmer,** whatever is stored.
pub proof fn refusal_shows_nothing(
  state: State,
  other: State,
  caller: SignedIn<Text>,
  tx: Tx,
  farmer: Member,
) {
  claim if viewer_for(state, caller, farmer) fails refusal {
    viewer_for(other, caller, none) fails refusal
  }

  claim if writer_for(state, tx, farmer) fails refusal { writer_for(other, tx, none) fails refusal }
}

pub fn Viewer.farmer_id(self) -> Str { @reader.owner }

pub fn Viewer.permit(self, action: Action) {
  // Whoever hands over bags can't also record the land or the crops that earn them.
  claim if action is :register_land | :move_land | :correct { succeeds == (@role is :agronomist) }
  claim if action is :issue_bags { succeeds == (@role is :clerk) }
  claim if action is :record_work { fails == (@role is :clerk) }

  if not may(@role, action) {
    fail error.forbidden("your role on this farm doesn't allow that", code: "not_allowed")
  }
}

// A member whose first field hasn't been registered has an empty farm.
pub fn Viewer.farm(self, state: State) -> Frozen<Farm> {
  stored = state.farms.get(@farmer_id()) else return Frozen.of(Farm.new())
  stored.read(@reader) else panic("a farm is kept under its owner's id")
}

pub fn Viewer.entry(self, stored: Private<Entry>) -> Entry {
  stored.read(@reader) else panic("an entry is kept under its owner's id")
}

// For a list of entries from several farms. Returns none unless the caller may see this one's.
pub fn entry_for(
  state: State,
  caller: SignedIn<Text>,
  farmer: Member,
  stored: Private<Entry>,
) -> Entry? {
  // **An entry is shown to just its own farmer and the staff,** whoever has its land now.
  claim succeeds
  claim (result is not none) == is_welcome(state, caller.id, farmer)
  claim if result is not none {
    stored.owner == caller.id or state.roles.row(caller.id) is some(:clerk | :agronomist)
  }

  viewer = viewer_for(state, caller, farmer) catch _ { return none }
  viewer.entry(stored)
}
