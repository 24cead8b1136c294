// Recording a pour. That can't be undone, so a dialog first says what each outcome would do.
import calls
import icons { Icon }
import widgets/dialog
import widgets/toasts
import /share/ordering { Note }
import /share/text_direction { isolate }
import /src/bench { BenchMold, NextPour, Tag }
import /src/casting/mold { Outcome }
import /src/pours
import ../layout { Field }
import ../words
import ./tags

pub view PourButton(bone: Str, mold: BenchMold, next: NextPour) {
  var is_open = false
  live decision = calls.deciding_on(next)

  fn record(outcome: Outcome, note: Note) {
    cast = words.cast(next.mold, next.number)
    await Server.pours.record(@decision.seen, outcome, note)
    toasts.show("{cast} is recorded as {outcome.name}.")
    @is_open = false
  }

  <button
    class="primary"
    aria-label="Record a pour of {isolate(bone)}, {words.mold(next.mold)}"
    on.click={@is_open = true}
  >
    <Icon name={icons.paint_bucket}/>"Record pour"
  </button>
  if @is_open {
    <dialog.Dialog aria-label="Record a pour" on.close={@is_open = false}>
      <hgroup><h2>{words.cast(next.mold, next.number)}</h2><p>{isolate(bone)}</p></hgroup>
      // allow(unchecked-edit): this adds a pour, and its fields start empty.
      <form key={next.number} on.submit={await record(form)}>
        if next.tag?.quality == :display and mold.strip.sharp_left > 0 {
          <p class="alert warning">"This spends a sharp cast on a display order."</p>
        }
        <div class="choices" role="radiogroup" aria-label="Outcome">
          <Choice outcome={:good} label="Good" effect={if_good(next.tag)}/>
          <Choice outcome={:failed} label="Failed" effect={if_failed(mold.at_risk)}/>
        </div>
        <Field label="Note (optional)" name="note" placeholder="Air bubble in the eye socket"/>
        <footer>
          <button type="button" on.click={@is_open = false}>"Cancel"</button>
          <button class="primary">"Record"</button>
        </footer>
      </form>
    </dialog.Dialog>
  }
}

view Choice(outcome: Outcome, label: Str, effect: Str) {
  <label class="choice">
    <input type="radio" name="outcome" value={outcome.name} aria-label={label} required/>
    <span><b>{label}</b><small class="muted">{effect}</small></span>
  </label>
}

fn if_good(tag: Tag?) -> Text {
  order = tag else return "It goes in the drawer, for the first order that it suits."
  "It goes to {tags.describe(order)}, for {order.quality.name}."
}

fn if_failed(at_risk: Tag?) -> Text {
  order = at_risk else return "It uses up a cast, but nobody loses their place."
  "It uses up a cast, and pushes one for {tags.describe(order)} off this mold."
}
