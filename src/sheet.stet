// Writes a plan as CSV, with a column in which the agent fills in the tenants' answers.
import csv
import ./plan { Plan }

pub const columns: List<Text> = ["exchange", "date", "parcel", "from", "to", "answer"]

pub fn write(plan: Plan) -> Text {
  land = plan.land
  var out = csv.Writer.for_programs(',', line_ending: :lf)
  out.write_row(columns)
  for at, step in plan.steps {
    for transfer in step.exchange.transfers {
      out.write_row([
        "{at + 1}",
        "{step.exchange.date}",
        land.parcels[transfer.parcel].name,
        land.tenants[transfer.from],
        land.tenants[transfer.to],
        if step.exchange.is_agreed { "agreed" } else { "" },
      ])
    }
  }

  for refusal in plan.terms.refusals {
    parcel = land.parcels[refusal.parcel]
    out.write_row([
      "",
      "",
      parcel.name,
      land.tenants[parcel.tenant],
      land.tenants[refusal.to],
      "refused",
    ])
  }

  out.take_text()
}
