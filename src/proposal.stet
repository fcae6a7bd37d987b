// Makes a plan of the exchanges that the tenants have agreed to, and those that the search finds.
import time
import ./exchange { Exchange, Terms, Transfer }
import ./land { Land }
import ./plan { Plan }
import ./search { CircleSize }

// An exchange that the tenants have agreed to, under the agent's name for it.
pub data Agreement { name: Text, date: time.Date, transfers: List<Transfer> }

pub fn Agreement.exchange(self) -> Exchange {
  Exchange { date: @date, transfers: @transfers, is_agreed: true }
}

// Numbers come first, in order of value, and all other names tie. A number may be of any length,
// so it's compared by its digits.
fn Agreement.place_in_day(self) -> (Bool, Int, Text) {
  if not @name.bytes.all(byte => byte.is_digit()) { return (true, 0, "") }
  digits = @name[@name.skip(0, "0")..]
  (false, digits.size, digits)
}

spec fn is_as_agreed(exchange: Exchange, agreement: Agreement) -> Bool {
  exchange.is_agreed
    and exchange.date == agreement.date
    and exchange.transfers == agreement.transfers
}

// The name of each agreement that can't be kept, and the reason.
pub data Unkept { reasons: List<(Text, Text)> }

// Agreements that have the same date and the same place in it are carried out in the order given.
pub fn propose(
  land: Land,
  terms: Terms,
  max_size: CircleSize,
  agreements: [Agreement] = [],
) -> Plan {
  claim if succeeds { result.land == land and result.terms == terms }

  // Each agreement is in the plan with just its moves and its date, and nothing else is called
  // agreed.
  claim if succeeds {
    every agreement in agreements {
      any step in result.steps { is_as_agreed(step.exchange, agreement) }
    }
  }

  claim if succeeds {
    every step in result.steps {
      if step.exchange.is_agreed {
        any agreement in agreements { is_as_agreed(step.exchange, agreement) }
      }
    }
  }

  in_order = agreements.sorted_by(agreement => (agreement.date, agreement.place_in_day()))
  check_by_themselves(land, terms, in_order)
  agreed = in_order.map(agreement => agreement.exchange())
  found = search.find_exchanges(land, terms, max_size, agreed)

  // The plan comes last, so that its distances don't take up memory beside those of the farms. The
  // sort is stable, so each day begins with its agreed exchanges.
  plan_of(land, terms, (agreed + found).sorted_by(each => each.date))
}

fn plan_of(land: Land, terms: Terms, exchanges: [Exchange]) -> Plan {
  claim result.land == land and result.terms == terms
  claim result.steps.map(step => step.exchange) == exchanges

  var plan = Plan(land, terms)
  for exchange in exchanges {
    plan.add(exchange) catch breach {
      panic("a proposed exchange broke a rule: {breach.reason(land)}")
    }
  }

  plan
}

// One that breaks a rule is left out in checking the rest.
fn check_by_themselves(land: Land, terms: Terms, in_order: [Agreement]) {
  if in_order.is_empty() { return }  // Even an empty plan takes a while for a large district.
  var plan = Plan(land, terms), reasons = List<(Text, Text)>()
  for agreement in in_order {
    plan.add(agreement.exchange()) catch breach {
      reasons.push((agreement.name, breach.reason(land)))
    }
  }

  if not reasons.is_empty() { fail Unkept { reasons } }
}
