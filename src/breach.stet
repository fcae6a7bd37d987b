// The ways in which an exchange can break a rule, and how to tell the agent about each.
import ./exchange { Transfer }
import ./land { Land, Parcel, ParcelId, TenantId }

pub type Breach =
  | out_of_order
  | parcel_not_free(ParcelId)
  | refused(Transfer)
  | moves_twice(ParcelId)
  | wrong_giver(Transfer)
  | wrong_taker(Transfer)
  | one_sided(TenantId)
  | more_blocks(TenantId)
  | more_blocks_than_agreed(TenantId)
  | no_access(TenantId, ParcelId)
  | value_outside_tolerance(TenantId)
  | saves_no_block
  | further_from_farmyard(TenantId)

// The exchange has to have named only this land's parcels and tenants.
pub fn Breach.reason(self, land: Land) -> Text {
  (parcels, tenants) = (land.parcels, land.tenants)
  match self {
    :out_of_order => "its date is out of order"
    :parcel_not_free(id) => why_not_free(parcels[id])
    :refused(transfer) =>
      "parcel {parcels[transfer.parcel].name} is refused for {tenants[transfer.to]}"
    :moves_twice(id) => "parcel {parcels[id].name} would move twice"
    :wrong_giver(transfer) => {
      parcel = parcels[transfer.parcel]
      "parcel {parcel.name} is farmed by {tenants[parcel.tenant]}, not by {tenants[transfer.from]}"
    }
    :wrong_taker(transfer) => "parcel {parcels[transfer.parcel].name} wouldn't get a new tenant"
    :one_sided(tenant) => "{tenants[tenant]} wouldn't both give and take land"
    :more_blocks(tenant) => "{tenants[tenant]} would have more blocks"
    :more_blocks_than_agreed(tenant) => "{tenants[tenant]} would have more blocks than agreed"
    :no_access(tenant, id) => "{tenants[tenant]} would have no access to parcel {parcels[id].name}"
    :value_outside_tolerance(tenant) =>
      "the value of {tenants[tenant]}'s land would be outside the tolerance"
    :saves_no_block => "it would save nobody a block"
    :further_from_farmyard(tenant) =>
      "{tenants[tenant]} would be further from the farmyard without saving a block"
  }
}

fn why_not_free(parcel: Parcel) -> Text {
  match parcel.tenure {
    :leased(last_day) => "parcel {parcel.name} is leased to the end of {last_day}"
    :fixed => "parcel {parcel.name} is fixed"
    :farmyard => "parcel {parcel.name} is a farmyard"
  }
}
