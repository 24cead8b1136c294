// The things that can happen to an order, in the words that its page and its emails use.
import ./bone { Quality }
import ./item_words { casts }
import ./text_direction { isolate }

pub type Cause = failed_pour | worn_mold

// What a change to a bone's line can do to one cast that's on order.
pub type Shift = accepted | made | moved(Cause) | pushed_off(Cause) | broken

pub type Happening =
  | placed(accepted: Int, waiting: Int)
  | shifted(shift: Shift, count: Int)
  | sent(count: Int, note: Text)
  | canceled(by_staff: Bool, reason: Text)
  | item_canceled(by_staff: Bool, reason: Text)
  | switched(by_staff: Bool)
  | marked(is_urgent: Bool)

// The casts of one item that a piece of news is about. `bone` is the name that it had then, and
// `waiting` is only for an order that has just been placed.
pub data Mention { bone: Text, quality: Quality, count: Int, waiting: Int = 0 }

// A sentence, and then a line for each item.
pub fn Happening.describe(self, mentions: [Mention]) -> Text {
  var text = @sentence()
  for mention in mentions {
    text.add("\n{item_words.counted(mention.count, mention.bone, mention.quality)}")
    if mention.waiting > 0 { text.add(" ({mention.waiting} waiting)") }
  }

  text
}

fn Happening.sentence(self) -> Text {
  match self {
    :placed(accepted, 0) => "Ordered, with {casts(accepted)} accepted."
    :placed(0, waiting) => "Ordered, with {casts(waiting)} waiting for a new mold."
    :placed(accepted, waiting) =>
      "Ordered, with {casts(accepted)} accepted and {waiting} waiting for a new mold."
    :shifted(:accepted, count) => "Found a place on a mold for {casts(count)}."
    :shifted(:made, count) => "{casts(count)} made."
    :shifted(:moved(cause), count) => "{explain(cause)}, so {casts(count)} moved to another mold."
    :shifted(:pushed_off(cause), count) =>
      "{explain(cause)}, so {casts(count)} must wait for a new mold."
    :shifted(:broken, count) => "{casts(count)} had to be written off, and will be replaced."
    :sent(count, note) => "{casts(count)} sent. {isolate(note)}".trim()
    :canceled(by_staff, reason) => "Canceled by {who(by_staff)}. {isolate(reason)}".trim()
    :item_canceled(by_staff, reason) =>
      "An item was canceled by {who(by_staff)}. {isolate(reason)}".trim()
    :switched(by_staff) => "Switched to “Send as they're made” by {who(by_staff)}."
    :marked(true) => "Marked as urgent by the fossil site."
    :marked(false) => "The fossil site took off the urgent mark."
  }
}

pub fn Happening.is_setback(self) -> Bool {
  self is :shifted(:pushed_off(_) | :broken, _) | :canceled(true, _) | :item_canceled(true, _)
}

table explain(cause: Cause) -> Str {
  :failed_pour => "A pour failed"
  :worn_mold   => "A mold wore out sooner than expected"
}

fn who(is_staff: Bool) -> Str {
  if is_staff { "the fossil site" } else { "the customer" }
}
