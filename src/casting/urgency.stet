// Marking an order as urgent, and the turns that requests take because of that.
part of line

// Nobody gains or loses a place by this, so there's nothing to offer to those who wait.
pub fn Line.set_urgent(edit self, order: Int, is_urgent: Bool) {
  for id in @requests.keys() {
    if @requests[id].order == order { @requests[id].is_urgent = is_urgent }
  }
}

// The lower goes first: urgent requests before the rest, and then the oldest.
fn Line.turn(self, id: Int) -> (Bool, Int) { (not @requests[id].is_urgent, id) }

// Every request, in the order of their turns. A line may be long, so this doesn't sort it.
fn Line.ids_in_turn(self) -> List<Int> {
  var urgent = List<Int>(), rest = List<Int>()
  for id, request in @requests {
    if request.is_urgent { urgent.push(id) } else { rest.push(id) }
  }

  urgent + rest
}
