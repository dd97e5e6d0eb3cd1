// The stored data, and the rules that every change to it follows.
import server/private_rows { Private }
import server/saved_state { Tx }
import server/store
import ./access
import ./estate { Estate }
import ./text { is_clean_description }

const max_estates = 10_000

// An estate's key is its administrator and its id. Only access.stet can look inside a row.
pub type State { pub estates: store.Table<(Text, Text), Private<Estate>> = store.Table() }
pub State is store.Tables

pub const database = saved_state.Database<State>.new()

// Deletes the estates of an administrator who has left. The library calls it as that member.
pub fn State.remove_member(edit self, edit tx: Tx, _member_id: Str) {
  State { estates: _ } = self  // A new table won't compile until it's listed here.
  _ = @estates.remove_range(:under(tx.user_id))
}

pub State is saved_state.Stored {
  keeps_members = true

  fn rules(before: State, after: State, edit tx: Tx) {
    State { estates } = after  // A new table won't compile until it's listed here.

    only_own = estates.all_changes(before.estates, ((owner, _), _, _) => owner == tx.user_id)
    kept_only_own = tx.keeps_rule("an administrator can change only their own estates", only_own)
    proved require kept_only_own

    // An estate's owner decides who can read it.
    true_owner = estates.all_new_values(before.estates, row => row.owner, id => id == tx.user_id)
    kept_true_owner = tx.keeps_rule("an estate belongs to whoever recorded it", true_owner)
    proved require kept_true_owner

    // The rules above refuse a change to any estate that this viewer can't read. Each pass over the
    // changes copies their estates, so the four rules about what's inside one share a pass.
    viewer = access.writer_for(tx)
    sound = estates.all_changes(before.estates, (_, old_row, new_row) => {
      now = access.read_estate(viewer, new_row else return true) else return true
      row = old_row else return now.has_clean_names() and has_clean_gifts(now, from: 0)
      was = access.read_estate(viewer, row) else return true
      keeps_gifts(was, now)
        and keeps_version(was, now)
        and keeps_payees(was, now)
        and adds_clean_text(was, now)
    })

    kept_sound = tx.keeps_rule(
      "gifts and payees stay, versions count corrections, and new text is clean",
      sound,
    )
    proved require kept_sound

    // A request may break this rule, and then gets 409 with the message.
    count = estates.count_under(tx.user_id)
    tx.guard_rule(
      "an administrator has at most 10,000 estates",
      count <= max_estates or count <= before.estates.count_under(tx.user_id),
      message: "You have too many estates.",
    )
  }
}

// A change may add gifts. It may lose one only if that's all that it does to the estate.
fn keeps_gifts(was: Estate, now: Estate) -> Bool {
  claim result
    == (was.gifts.is_prefix_of(now.gifts)
      or (now.has_particulars_of(was)
        and any at in 0..was.gifts.size { now.gifts == was.gifts.without(at) }))

  var kept = 0
  while kept < min(was.gifts.size, now.gifts.size) and was.gifts[kept] == now.gifts[kept] {
    kept += 1
  }

  if kept == was.gifts.size { return true }
  now.has_particulars_of(was) and now.gifts[kept..] == was.gifts[kept + 1..]
}

// Particulars change only with the next version, so whoever sends the present one has seen them.
fn keeps_version(was: Estate, now: Estate) -> Bool {
  now.version - 1 == was.version or now.has_particulars_of(was)
}

// Nobody leaves an estate with an interim payment. People only leave with a new version, by the
// rule above, so a change to the gifts needn't look at them.
fn keeps_payees(was: Estate, now: Estate) -> Bool {
  now.version == was.version or now.has_payees_of(was)
}

// An estate's type can't say this, since older ones may have any text and still have to open. New
// names come with a new version, and new gifts go at the end, by the rules above.
fn adds_clean_text(was: Estate, now: Estate) -> Bool {
  (now.version == was.version or now.has_clean_names())
    and has_clean_gifts(now, from: was.gifts.size)
}

fn has_clean_gifts(estate: Estate, from: Size) -> Bool {
  from >= estate.gifts.size
    or estate.gifts[from..].all(gift => is_clean_description(gift.description))
}
