// One bone, as the preparator sees it.
import icons { Icon }
import /share/item_words
import /share/text_direction { isolate }
import /src/bench { Batch, Spare }
import /src/pours
import ../layout { Shell }
import ../strip { Legend }
import ../words
import ./mold_card { MoldCard }
import ./mold_forms { NewMoldDialog }
import ./pour_log { PourLog }
import ./tags { TagLine }
import ./write_off_button { WriteOffButton }

view StationScreen(id: Text) at "/bench/bones/{id}" in Shell {
  live station = await Server.bench.station(id)
  live pours = await Server.pours.log(id)
  live bone = @station.bone
  var is_adding_mold = false

  <title>{isolate(@bone.name)}</title>
  <header>
    <hgroup>
      <h1>{isolate(@bone.name)}</h1>
      <p>
        <i>{isolate(@bone.species)}</i>
        if not @bone.is_on_sale { " · Off sale" }
      </p>
    </hgroup>
    <a class="button ghost" href="/bones/{id}">"See it in the catalog"</a>
    <a class="button" href="/bench/bones/{id}/edit"><Icon name={icons.pencil}/>"Edit"</a>
    <button on.click={@is_adding_mold = true}><Icon name={icons.plus}/>"New mold"</button>
  </header>
  if @is_adding_mold {
    <NewMoldDialog bone_id={id} on.close={@is_adding_mold = false}/>
  }
  <div class="two-columns">
    <div class="stack">
      if @station.molds.is_empty() {
        <p class="empty">"This bone has no mold yet, so any orders will wait."</p>
      } else {
        <Legend/>
      }

      // Those that are spent go last.
      for mold in @station.molds.sorted_by(it => it.next is none) key mold.strip.mold {
        <MoldCard bone_id={id} bone={@bone.name} mold={mold}/>
      }
    </div>
    <div class="stack">
      <WaitingList waiting={@station.waiting}/>
      <Drawer bone_id={id} spares={@station.drawer}/>
    </div>
  </div>
  <section><h2>"Pours"</h2><PourLog pours={@pours}/></section>
}

view WaitingList(waiting: List<Batch>) {
  <div class="card panel">
    <h2>"Waiting for a new mold"</h2>
    if waiting.is_empty() {
      <p class="muted">"Nobody is waiting."</p>
    } else {
      <ol class="list waiting">
        for batch in waiting key (batch.tag.order, batch.tag.quality) {
          <li>
            <TagLine tag={batch.tag} is_urgent={batch.is_urgent}/>
            <span class="number end">{item_words.casts(batch.count)}</span>
          </li>
        }
      </ol>
    }
  </div>
}

view Drawer(bone_id: Text, spares: List<Spare>) {
  <div class="card panel">
    <h2>"In the drawer"</h2>
    if spares.is_empty() {
      <p class="muted">"Empty. A cast that has no order waits here for one."</p>
    } else {
      <ul class="list drawer">
        for spare in spares key (spare.mold, spare.number) {
          <li>
            <div>{words.cast(spare.mold, spare.number)}</div>
            if spare.is_sharp { <span class="badge study">"Sharp"</span> }
            <WriteOffButton bone_id={bone_id} mold={spare.mold} number={spare.number}/>
          </li>
        }
      </ul>
    }
  </div>
}
