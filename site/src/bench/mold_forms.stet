// The dialogs in which the preparator lists a mold and revises it.
import editing { Draft }
import widgets/dialog
import /share/limits { Limits }
import /src/molds
import ../layout { Field }

pub view NewMoldDialog(bone_id: Text, on.close) {
  var draft = Draft<Limits>.blank()

  <dialog.Dialog aria-label="List a new mold" on.close={on.close()}>
    <h2>"List a new mold"</h2>
    <form
      edits={edit @draft}
      key={bone_id}
      on.submit={
        await Server.molds.add(bone_id, form)
        await on.close()
      }
    >
      <LimitFields limits={edit @draft}/>
      <footer>
        <button type="button" on.click={on.close()}>"Cancel"</button>
        <button class="primary">"List the mold"</button>
      </footer>
    </form>
  </dialog.Dialog>
}

view LimitFields(edit limits: Draft<Limits>) {
  <div class="field-row">
    <Field
      label="Expected casts"
      hint="Before the rubber gives out"
      inputmode="numeric"
      value={edit @limits.expected}
      required
    />
    <Field
      label="Sharp casts"
      hint="The first ones, fit for study"
      inputmode="numeric"
      value={edit @limits.sharp}
      required
    />
  </div>
  <label>
    <input type="checkbox" role="switch" checked={edit @limits.saves_sharp}/>
    "Save the sharp casts for research"
  </label>
  <small class="muted">
    "Saved casts that nobody has ordered are poured for the drawer, where they wait for a study order. With this off, display orders may have them, though study orders still go first."
  </small>
}
