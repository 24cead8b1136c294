pub fn item_key(bone_id: Str, quality: Quality) -> ItemKey { ItemKey { bone_id, quality } }

pub fn sample_order(items: [(ItemKey, Item)]) -> Order {
  Order {
    items: Map.of_pairs(items),
    institution: "Naracoorte High",
    address: "1 Cave Road",
    email: "",
    placed_at: Moment.epoch(),
  }
}
