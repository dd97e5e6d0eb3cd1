// Who may do what: an administrator may do anything with their own estates, and nothing with anyone
// else's. Handlers look inside rows only through these functions.

import error
import server/http
import server/private_rows { Private, Reader }
import server/saved_state { Tx }
import ./estate { Estate }
import ./state { State }

// Who is asking. The field is private, so that handlers can't read a row themselves.
pub check Viewer { reader: Reader }

pub fn viewer_for(caller: http.SignedIn<Text>) -> Viewer {
  claim result.reader.owner == caller.id

  Viewer { reader: private_rows.read_as(caller.id) }
}

// Who a change is for, which a handler can't set. Use this inside a change, so that a proof of the
// rules knows it too.
pub fn writer_for(tx: Tx) -> Viewer {
  claim result.reader.owner == tx.user_id

  Viewer { reader: private_rows.read_as(tx.user_id) }
}

// The administrator whose estates the viewer works with.
pub fn Viewer.administrator(self) -> Str { @reader.owner }

// The key of one of those estates.
pub fn Viewer.key(self, id: Str) -> (Text, Text) { (@administrator(), id) }

// Returns none if the viewer may not see this estate.
pub fn read_estate(viewer: Viewer, stored: Private<Estate>) -> read Estate? {
  claim (result is not none) == (stored.owner == viewer.reader.owner)

  stored.read(viewer.reader)
}

// The viewer's estate that has this id, for claims.
pub spec fn Viewer.saved(self, state: State, id: Str) -> Estate? {
  (try state.estates.row((@reader.owner, id))).read(@reader)
}

// No other estate has changed, whoever it belongs to.
pub spec fn Viewer.changed_only(self, id: Str, before: State, after: State) -> Bool {
  after.estates.differs_only_at(before.estates, (@reader.owner, id))
}

// Someone else's estate gets 404, as if it didn't exist.
pub fn find_estate(state: State, viewer: Viewer, id: Str) -> Estate {
  claim if succeeds { viewer.saved(state, id) == result } else { viewer.saved(state, id) is none }
  claim if fails { fails error.Error { status: 404, .. } }

  stored = error.found(state.estates.get(viewer.key(id)))
  error.found(read_estate(viewer, stored))
}

// Saves a new estate as the viewer's own, and panics if it would replace one.
pub fn add_estate(edit state: State, viewer: Viewer, id: Str, take estate: Estate) {
  claim viewer.saved(old state, id) is none
  claim viewer.saved(state, id) == old estate and viewer.changed_only(id, old state, state)

  state.estates.insert(viewer.key(id), Private(viewer.administrator(), estate))
}

// Saves a change to one of the viewer's estates.
pub fn save_estate(edit state: State, viewer: Viewer, id: Str, take estate: Estate) {
  claim viewer.saved(state, id) == old estate and viewer.changed_only(id, old state, state)

  state.estates.put(viewer.key(id), Private(viewer.administrator(), estate))
}
