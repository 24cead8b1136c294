// The dialogs in which the preparator lists a mold and revises it.
import editing { Draft }
import widgets/dialog
import /share/item_words
import /share/mold_limits { Limits }
import /src/molds { Effects, Setup }
import /src/strips { Strip }
import ../layout { Field }
import ../words

pub view NewMoldDialog(bone_id: Text, on.close) {
  var draft = Draft<Limits>.blank()

  <dialog.Dialog aria-label="List a new mold" on.close={on.close()}>
    <h2>"List a new mold"</h2>
    <form
      edits={edit @draft}
      key={bone_id}
      on.submit={
        await Server.molds.add(bone_id, form)
        await on.close()
      }
    >
      <LimitFields limits={edit @draft}/>
      <footer>
        <button type="button" on.click={on.close()}>"Cancel"</button>
        <button class="primary">"List the mold"</button>
      </footer>
    </form>
  </dialog.Dialog>
}

pub view ReviseDialog(bone_id: Text, strip: Strip, on.close) {
  live saved = Setup { limits: strip.limits, is_retired: strip.is_retired }
  var draft = Draft.of(@saved)
  live preview = Server.molds.effects_of(bone_id, strip.mold, @draft.value() else @saved)
  live effects = @preview else Effects {}

  <dialog.Dialog aria-label="Revise a mold" on.close={on.close()}>
    <h2>"Revise {words.mold(strip.mold)}"</h2>
    <form
      edits={edit @draft}
      key={strip.mold}
      on.submit={
        await Server.molds.revise(bone_id, strip.mold, @effects, form)
        await on.close()
      }
    >
      <LimitFields limits={edit @draft.limits}/>
      <label>
        <input type="checkbox" role="switch" checked={edit @draft.is_retired}/>
        "Retired, because it's torn or perished"
      </label>
      if @effects.pushed_off > 0 {
        <p role="status" class="alert warning">
          "This pushes {item_words.casts(@effects.pushed_off)} off the mold, to another that has room or else to the waiting list."
        </p>
      }
      if @effects.sharp_given > 0 {
        <p role="status" class="alert warning">
          "{@effects.sharp_given.with_noun("sharp cast", "sharp casts")} would leave the drawer for good, to fill display orders. This can't be undone."
        </p>
      }
      <footer>
        <button type="button" on.click={on.close()}>"Cancel"</button>
        <button class={if @effects == Effects {} { "primary" } else { "danger" }}>
          "Save"
        </button>
      </footer>
    </form>
  </dialog.Dialog>
}

view LimitFields(edit limits: Draft<Limits>) {
  <div class="field-row">
    <Field
      label="Expected casts"
      hint="Before the rubber gives out"
      inputmode="numeric"
      value={edit @limits.expected}
      required
    />
    <Field
      label="Sharp casts"
      hint="The first ones, fit for study"
      inputmode="numeric"
      value={edit @limits.sharp}
      required
    />
  </div>
  <label>
    <input type="checkbox" role="switch" checked={edit @limits.saves_sharp}/>
    "Save the sharp casts for research"
  </label>
  <small class="muted">
    "Saved casts that nobody has ordered are poured for the drawer, where they wait for a study order. With this off, display orders may have them, though study orders still go first unless a display order is urgent."
  </small>
}
