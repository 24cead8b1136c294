// A mold's whole life as a row of cells, one for each cast, which is how every screen draws it.
import ../share/cast_use { CastUse }
import ../share/mold_limits { Limits }
import ./casting/line { Line, Request, Slot }

// `order` is only there for someone who may see that order.
pub data Cell { key number: Int, use: CastUse, order: Int? = none }

pub data Strip {
  key mold: Size,
  limits: Limits,
  is_retired: Bool,
  left: Int,
  sharp_left: Int,
  cells: List<Cell>,
}

pub fn of(line: Line, at: Size, may_see_order: fn(Request) -> Bool) -> Strip {
  mold = line.molds[at]
  var cells = List<Cell>()
  for i, pour in mold.pours {
    cells.push(Cell { number: i + 1, use: if pour.outcome is :good { :good } else { :failed } })
  }

  for slot in line.sequence(at) { cells.push(booked_cell(line, slot, may_see_order)) }
  for number in cells.size + 1..=mold.limits.expected {
    cells.push(Cell { number, use: if mold.is_retired { :lost } else { :free } })
  }

  Strip {
    mold: at,
    limits: mold.limits,
    is_retired: mold.is_retired,
    left: mold.left(),
    sharp_left: mold.sharp_left(),
    cells,
  }
}

fn booked_cell(line: Line, slot: Slot, may_see_order: fn(Request) -> Bool) -> Cell {
  id = slot.request_id else return Cell { number: slot.number, use: :saved }
  request = line.requests[id]
  Cell {
    number: slot.number,
    use: if request.quality is :study { :study } else { :display },
    order: if may_see_order(request) { request.order } else { none },
  }
}
