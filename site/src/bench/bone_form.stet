// Listing a bone, and changing what the catalog says about it.
import editing { Draft }
import notices { Notices }
import router
import /share/bone { Bone, Shape }
import /share/text_direction { isolate }
import /src/account
import /src/catalog
import ../drawing { Drawing }
import ../layout { Field, Shell }

view NewBone() at "/bench/new-bone" in Shell {
  live _staff = await Server.account.staff()
  var draft = Draft<Bone>.blank()

  <title>"List a bone"</title>
  <h1>"List a bone"</h1>
  <form
    edits={edit @draft}
    key={1}
    on.submit={
      id = await Server.catalog.add(form)
      router.push("/bench/bones/{id}")
    }
  >
    <BoneFields bone={edit @draft} back_to="/bench"/>
  </form>
}

view EditBone(id: Text) at "/bench/bones/{id}/edit" in Shell {
  live _staff = await Server.account.staff()
  live listing = await Server.catalog.listing(id)
  var draft = Draft.of(@listing.bone)

  <title>"Edit {isolate(@listing.bone.name)}"</title>
  <h1>"Edit {isolate(@listing.bone.name)}"</h1>
  <form
    edits={edit @draft}
    key={id}
    on.submit={
      await Server.catalog.update(id, form)
      router.push("/bench/bones/{id}")
    }
  >
    <BoneFields bone={edit @draft} back_to="/bench/bones/{id}"/>
  </form>
}

view BoneFields(edit bone: Draft<Bone>, back_to: Href) {
  <div class="two-columns">
    <div class="stack">
      <div class="field-row">
        <div>
          <Field label="Name" hint="Such as Marsupial lion skull" value={edit @bone.name} required/>
          <TextNotices field="name"/>
        </div>
        <div>
          <Field
            label="Species"
            hint="Such as Thylacoleo carnifex"
            value={edit @bone.species}
            required
          />
          <TextNotices field="species"/>
        </div>
      </div>
      <label>"Description" <textarea rows="4" value={edit @bone.description}></textarea></label>
      <TextNotices field="description"/>
      <div class="field-row">
        <Field label="Study price ($)" inputmode="decimal" value={edit @bone.study_price} required/>
        <Field
          label="Display price ($)"
          inputmode="decimal"
          value={edit @bone.display_price}
          required
        />
      </div>
      <label><input type="checkbox" role="switch" checked={edit @bone.is_on_sale}/>"On sale"</label>
    </div>
    <div class="stack">
      <label>
        "Drawing"
        <select value={edit @bone.shape}>
          for shape in Shape.all { <option value={shape.name}>{shape.label}</option> }
        </select>
      </label>
      <div class="plate"><Drawing shape={@bone.shape.value() else Shape.skull}/></div>
    </div>
  </div>
  <div class="row">
    <button class="primary">"Save"</button>
    <button type="button" on.click={router.push(back_to)}>"Cancel"</button>
  </div>
}

// A text field's messages, which quote what someone else has saved in it meanwhile.
view TextNotices(field: Str) {
  <Notices field={field}>
    view show(notice) {
      // `notice.quote` is empty here, so this isolates all that comes before a closing quote.
      text = notice.text.split_text("”").list().map(part => isolate(part)).join("”")
      <small class="field-error">"{text} " <notices.Buttons notice={notice}/></small>
    }
  </Notices>
}
