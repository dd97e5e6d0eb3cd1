// The routes that record and remove gifts.
import json { Json }
import server/http { Created, Request, Response, SignedIn }
import server/verbs { Verbs }
import ./access
import ./estate { Description, Gift, GiftCents }
import ./keys
import ./state { database }

pub fn add_routes(edit router: http.Router<Text>) {
  router.with(keys.accepted, group => {
    group.write("POST /estates/:id/gifts", create)
    group.write("DELETE /estates/:id/gifts/:gift_id", delete)
  })
}

data NewGift is Json { heir_id: Text, cents: GiftCents, description: Description = "" }
pub data GiftResponse is Json { id: Text, heir_id: Text, cents: Int, description: Text }

pub fn response_for(gift: Gift) -> GiftResponse {
  GiftResponse {
    id: gift.id,
    heir_id: gift.heir_id,
    cents: gift.cents,
    description: gift.description,
  }
}

fn create(caller: SignedIn<Text>, request: Request, id: Str, sent: NewGift) -> Response {
  database.write(request, caller, (state, tx) => {
    viewer = access.writer_for(tx)
    gift = Gift {
      id: tx.new_id(),
      heir_id: sent.heir_id,
      cents: sent.cents,
      description: sent.description,
    }

    var estate = access.find_estate(state, viewer, id)
    estate.add_gift(gift)
    access.save_estate(edit state, viewer, id, estate)
    Created(response_for(gift)).respond()
  })
}

fn delete(caller: SignedIn<Text>, request: Request, id: Str, gift_id: Str) -> Response {
  database.write(request, caller, (state, tx) => {
    viewer = access.writer_for(tx)
    var estate = access.find_estate(state, viewer, id)
    estate.remove_gift(gift_id)
    access.save_estate(edit state, viewer, id, estate)
    http.empty(204)
  })
}
