// What the model expects of any plan for a job, with or without agreed exchanges. Each check takes
// all of the plan's exchanges, in order.
import ./exchange { Exchange, Transfer }
import ./helpers { Job, day }
import ./land { Land, TenantId }
import ./model

pub fn expect_fair(job: Job, exchanges: [Exchange]) {
  expect model.keeps_every_rule(job.land, job.terms, exchanges)
  for new in exchanges.filter(each => not each.is_agreed) {
    expect Set.of(new.transfers.map(transfer => transfer.from)).size <= job.max_size
  }
}

pub fn expect_no_needless_wait(job: Job, exchanges: [Exchange]) {
  // Nothing changes between these days.
  var days = Set.of([job.terms.first_day])
  days.extend(job.land.parcels.filter_map(parcel => parcel.free_from()))
  days.extend(exchanges.map(each => each.date))
  for at, dated in exchanges {
    if dated.is_agreed { continue }
    sooner = days.keys().filter(other => other < dated.date)
    expect sooner.filter(other => model.can_move(job.land, job.terms, exchanges, at, other)) == []
  }
}

// A plan is finished if no swap of single parcels or whole blocks could be added on the last day,
// or on the eve of an agreed exchange of either tenant.
pub fn expect_fair_and_finished(job: Job, exchanges: [Exchange]) {
  // A plan that already broke a rule would seem to have no swap left.
  expect_fair(job, exchanges)
  for a in 0..job.land.tenants.size {
    for b in 0..a {
      for extra in swaps_to_try(job, exchanges, a, b) {
        plan = (exchanges + [extra]).sorted_by(each => each.date)
        expect not model.keeps_every_rule(job.land, job.terms, plan)
      }
    }
  }
}

fn swaps_to_try(job: Job, exchanges: [Exchange], a: TenantId, b: TenantId) -> List<Exchange> {
  eves = exchanges
    .filter(each => each.is_agreed and (each.involves(a) or each.involves(b)))
    .filter_map(each => each.date.plus_days(-1))
  var swaps = List<Exchange>()
  for date in Set.of(eves + [job.terms.last_day else day("9999-12-31")]) {
    before = exchanges.filter(each => each.date <= date)
    returns = lots_left(job.land, exchanges, before, b)
    for gives in lots_left(job.land, exchanges, before, a) {
      for takes in returns {
        transfers = gives.map(parcel => Transfer { parcel, from: a, to: b })
          + takes.map(parcel => Transfer { parcel, from: b, to: a })
        swaps.push(Exchange { date, transfers })
      }
    }
  }

  swaps
}

// The parcels that never move, singly and in the whole blocks that they make after `done`.
fn lots_left(land: Land, exchanges: [Exchange], done: [Exchange], tenant: Int) -> List<List<Int>> {
  moved = exchanges.flat_map(each => each.parcels())
  var lots = Set<List<Int>>()
  for block in model.blocks(land, model.holders_after(land, done), tenant) {
    lots.add(block)
    for id in block { lots.add([id]) }
  }

  lots.keys().filter(lot => not lot.any(id => moved.has(id)))
}
