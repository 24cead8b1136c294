import ./order_v1 { WantedV1 }
import ./samples { item_key }

test "an order from before baskets becomes one of one item, with all that it had" {
  (quality, is_canceled) = (each(Quality.all), each(false, true))
  sent: List<Cast> = [Cast { mold: 1, number: 2 }]
  placed_at = Moment.epoch() + 5h
  upgraded = Order.upgrade(OrderV1 {
    bone_id: "jaw",
    wanted: WantedV1 {
      quality,
      quantity: 3,
      institution: "Flinders",
      address: "2 Sturt Road",
      note: "Thesis",
    },
    email: "ann@example.com",
    unit_price: 40,
    placed_at,
    sent,
    is_canceled,
  })

  expect upgraded == Order {
    items: Map.of_pairs([
      (item_key("jaw", quality), Item { quantity: 3, unit_price: 40, sent, is_canceled }),
    ]),
    institution: "Flinders",
    address: "2 Sturt Road",
    note: "Thesis",
    email: "ann@example.com",
    placed_at,
  }
}
