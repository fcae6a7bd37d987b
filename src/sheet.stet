// Writes a plan as CSV, with a column in which the agent fills in the tenants' answers.
import csv
import ./plan { Plan }

const columns: List<Text> = ["exchange", "date", "parcel", "from", "to", "answer"]

pub fn write(plan: Plan) -> Text {
  land = plan.land
  var out = csv.Writer.for_programs(',', line_ending: :lf)
  out.write_row(columns)
  for at, step in plan.steps {
    for transfer in step.exchange.transfers {
      out.write_row([
        "{at + 1}",
        "{step.exchange.date}",
        land.parcels[transfer.parcel].name,
        land.tenants[transfer.from],
        land.tenants[transfer.to],
        "",
      ])
    }
  }

  out.take_text()
}
