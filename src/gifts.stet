// The routes that record and remove gifts.
import json { Json }
import server/http { Created, Request, Response, SignedIn }
import server/verbs { Verbs }
import ./access { Viewer }
import ./estate { Gift, GiftCents }
import ./keys
import ./state { database, State }
import ./text { CleanDescription }

pub fn add_routes(edit router: http.Router<Text>) {
  router.with(keys.accepted, group => {
    group.write("POST /estates/:id/gifts", create)
    group.write("DELETE /estates/:id/gifts/:gift_id", delete)
  })
}

pub data NewGift is Json { heir_id: Text, cents: GiftCents, description: CleanDescription = "" }

pub data GiftResponse is Json { id: Text, heir_id: Text, cents: Int, description: Text }

pub fn response_for(gift: Gift) -> GiftResponse {
  GiftResponse {
    id: gift.id,
    heir_id: gift.heir_id,
    cents: gift.cents,
    description: gift.description,
  }
}

fn create(caller: SignedIn<Text>, request: Request, id: Str, sent: NewGift) -> Response {
  database.write(request, caller, (state, tx) => {
    gift = save_new(edit state, access.writer_for(tx), id, tx.new_id(), sent)
    Created(response_for(gift)).respond()
  })
}

pub fn save_new(edit state: State, viewer: Viewer, id: Str, gift_id: Str, sent: NewGift) -> Gift {
  claim succeeds
    == (viewer.saved(old state, id) is some(was) and was.has_room_for(sent.heir_id, sent.cents))

  claim if succeeds {
    result.id == gift_id
      and result.heir_id == sent.heir_id
      and result.cents == sent.cents
      and result.description == sent.description
  }

  claim if succeeds {
    viewer.saved(old state, id) is some(was)
      and viewer.saved(state, id) is some(now)
      and now.gifts == was.gifts + [result]
      and now.has_particulars_of(was)
      and viewer.changed_only(id, old state, state)
  }

  NewGift { heir_id, cents, description } = sent
  gift = Gift { id: gift_id, heir_id, cents, description }
  var estate = access.find_estate(state, viewer, id)
  estate.add_gift(gift)
  access.save_estate(edit state, viewer, id, estate)
  gift
}

fn delete(caller: SignedIn<Text>, request: Request, id: Str, gift_id: Str) -> Response {
  database.write(request, caller, (state, tx) => {
    remove(edit state, access.writer_for(tx), id, gift_id)
    http.empty(204)
  })
}

pub fn remove(edit state: State, viewer: Viewer, id: Str, gift_id: Str) {
  claim succeeds
    == (viewer.saved(old state, id) is some(was) and was.gifts.any(gift => gift.id == gift_id))

  claim if succeeds {
    viewer.saved(old state, id) is some(was)
      and viewer.saved(state, id) is some(now)
      and now.gifts == was.gifts.filter(gift => gift.id != gift_id)
      and (any at in 0..was.gifts.size { now.gifts == was.gifts.without(at) })
      and now.has_particulars_of(was)
      and viewer.changed_only(id, old state, state)
  }

  var estate = access.find_estate(state, viewer, id)
  estate.remove_gift(gift_id)
  access.save_estate(edit state, viewer, id, estate)
}
