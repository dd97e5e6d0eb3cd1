// Adding and removing an estate's gifts.
part of estate

// The estate has this heir, and a gift of this size would keep it within its limits.
pub spec fn Estate.has_room_for(self, heir_id: Str, cents: Int) -> Bool {
  everyone(@heirs).has(heir_id)
    and @gifts.size < max_gifts
    and @gifts.sum(gift => gift.cents) + cents <= max_cents
}

// allow(slow-guard): this goes through the gifts anyway
pub fn Estate.add_gift(edit self, gift: Gift) {
  require @gifts.all(each => each.id != gift.id)
  claim succeeds == (old self).has_room_for(gift.heir_id, gift.cents)
  claim @gifts == if succeeds { old @gifts + [gift] } else { old @gifts }
  claim @has_particulars_of(old self)

  @check_heirs([gift.heir_id])
  if @gifts.size == max_gifts {
    fail error.conflict("An estate has at most {max_gifts} gifts.", code: "too_many_gifts")
  }

  if @gifts.sum(each => each.cents) + gift.cents > max_cents {
    fail error.conflict("The gifts may add up to {max_cents} cents.", code: "gifts_too_large")
  }

  @gifts.push(gift)
}

pub fn Estate.remove_gift(edit self, id: Str) {
  claim fails == not (old @gifts).any(gift => gift.id == id)
  claim @gifts == (old @gifts).filter(gift => gift.id != id)
  claim if succeeds {
    any at in 0..(old @gifts).size { @gifts == (old @gifts).without(at) }
  }

  claim @has_particulars_of(old self)

  at = error.found(@gifts.find_where(gift => gift.id == id))
  proof filter_drops_one(@gifts, at)
  _ = @gifts.remove(at)
}
