// How much a customer may order.

// The casts in one item.
pub const max_quantity = 30

// The items in one basket or order.
pub const max_items = 10

// This bounds how long one account can make a line. It can still book a whole mold.
pub const max_open_items = 40

// No order is ever removed, so this bounds how fast one account can fill the store. It leaves room
// to open as many items as are allowed, cancel them all and start again.
pub const max_daily_items = 100
