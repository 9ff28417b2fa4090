// What every change has to obey. state.stet gives each rule its name, and has it checked.
import ./roles { Role }
import ./state { Offer, State }

pub fn only_own_name(before: State, after: State, user_id: Str, role: Int) -> Bool {
  role >= Role.staff.rank() or after.names.all_changes(before.names, (id, _, _) => id == user_id)
}

pub fn only_own_beds(before: State, after: State, user_id: Str) -> Bool {
  after.beds.all_old_rows(before.beds, bed => bed.owner == user_id)
    and after.beds.all_new_values(before.beds, bed => bed.owner, owner => owner == user_id)
}

pub fn only_own_offers(before: State, after: State, user_id: Str) -> Bool {
  after.offers.all_changes(before.offers, (_, old_offer, new_offer) => {
    offer = new_offer else return false
    previous = old_offer else return offer.giver_id == user_id
    previous.giver_id == user_id and offer.giver_id == user_id
  })
}
