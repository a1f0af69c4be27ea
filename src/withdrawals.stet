// Withdrawing a campaign from one region, while it goes on in the others.
import calls
import server/backend { Tx, User }
import ../share/region { RegionId }
import ./state { State }

export mutation withdraw(user: User, edit db: State, edit tx: Tx, id: Text, region: RegionId) {
  (saved, today) = (db.campaign(user, id), db.today(tx.now))
  if state.refusal_to_withdraw(user, saved, today) is some(reason) { fail calls.forbidden(reason) }
  name = db.region(region).name
  if not saved.requested().any(it => it.region == region) {
    fail calls.invalid("This campaign didn't ask for {name}.")
  }

  if saved.withdrawn.has(region) {
    fail calls.invalid("This campaign has already been withdrawn from {name}.")
  }

  if saved.audience().all(it => it.region == region) {
    fail calls.invalid("{name} is the last region that this campaign reaches. Cancel it instead.")
  }

  db.withdraw(id, region, today)
}
