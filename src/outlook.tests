import ./helpers { Job, random_job, random_land, terms }
import ./lots
import ./model
import ./schedule { Schedule }
import ./search

test "by the model, no swap saves more blocks on any day than its outlooks say" (seed: u64) {
  job = each(random_job(seed), Job { land: random_land(seed), terms: terms(30) })
  land = job.land
  exchanges = search.find_exchanges(land, job.terms, job.max_size)
  var schedule = Schedule(land, job.terms, exchanges), steady = land.first_holders()
  for id in exchanges.flat_map(each => each.parcels()) { steady[id] = land.tenants.size }
  offers = lots.find(land, job.terms, steady, :plain)
  ids = List.filled_by(offers.size, id => Size(id))
  outlooks = List.filled_by(land.tenants.size, tenant => schedule.outlook(tenant, offers, ids))

  for day in Set.of(exchanges.map(each => each.date) + [job.terms.first_day]) {
    was = model.holders_after(land, exchanges.filter(each => each.date <= day))
    for a in ids {
      for b in ids[..a].filter(id => offers[id].tenant != offers[a].tenant) {
        var now = copy was
        for id in offers[a].lot.parcels { now[id] = offers[b].tenant }
        for id in offers[b].lot.parcels { now[id] = offers[a].tenant }
        saved = model.blocks_saved(land, job.terms, was, now) else continue
        var most = 0
        for (gives, takes) in [(a, b), (b, a)] {
          tenant = offers[gives].tenant
          change =
            schedule.histories[tenant].farm.change(land, offers[gives].lot, offers[takes].lot)
          prospect = outlooks[tenant].prospect(gives, takes, change)
          most += prospect.gain_on(day)?.blocks else panic("a fair trade was ruled out")
        }

        expect saved <= most
      }
    }
  }
}
