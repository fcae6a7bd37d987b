// Makes a plan of the exchanges that the search finds.
import ./exchange { Terms }
import ./land { Land }
import ./plan { Plan }
import ./search { CircleSize }

pub fn propose(land: Land, terms: Terms, max_size: CircleSize) -> Plan {
  claim result.land == land and result.terms == terms

  // The plan comes last, so that its distances don't take up memory beside those of the farms.
  exchanges = search.find_exchanges(land, terms, max_size)
  var plan = Plan(land, terms)
  for exchange in exchanges {
    plan.add(exchange) catch breach {
      panic("a proposed exchange broke a rule: {breach.reason(land)}")
    }
  }

  plan
}
