// An order as it was saved when each was for one bone. Keep this while any store or backup may have
// one.
import server/store
import ../share/bone { Name, Price, Quality }
import ../share/ordering { Address, Note, Quantity }
import ./casting/line { Cast }

pub data OrderV1 {
  bone_id: Text,
  wanted: WantedV1,
  email: Text,
  unit_price: Price,
  placed_at: Moment,
  sent: List<Cast> = [],
  is_canceled: Bool = false,
}

pub OrderV1 is store.Row

pub data WantedV1 {
  quality: Quality = :display,
  quantity: Quantity = 1,
  institution: Name,
  address: Address,
  note: Note = "",
}
