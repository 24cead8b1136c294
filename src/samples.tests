// Plain values that tests share. helpers.tests has what needs a server.
import ../share/bone { Bone, Quality }
import ../share/ordering { Checkout, ItemKey }
import ./casting/mold { Outcome, Pour }
import ./order { Item, Order }

pub fn sample_bone(name: Str) -> Bone {
  Bone { name, species: "Thylacoleo carnifex", study_price: 240, display_price: 95.50 }
}

pub fn sample_pour(outcome: Outcome) -> Pour {
  Pour { outcome, preparator_id: "pat", at: Moment.epoch() }
}

pub fn item_key(bone_id: Str, quality: Quality) -> ItemKey { ItemKey { bone_id, quality } }

pub fn delivery() -> Checkout {
  Checkout { institution: "Naracoorte High", address: "1 Cave Road" }
}

pub fn sample_order(items: [(ItemKey, Item)]) -> Order {
  Order {
    items: Map.of_pairs(items),
    institution: "Naracoorte High",
    address: "1 Cave Road",
    email: "",
    placed_at: Moment.epoch(),
  }
}
