// One bone, as the preparator sees it.
import icons { Icon }
import /src/bench
import ../layout { Shell }
import ../strip { Legend }
import ./mold_card { MoldCard }
import ./mold_forms { NewMoldDialog }

view StationScreen(id: Text) at "/bench/bones/{id}" in Shell {
  live station = await Server.bench.station(id)
  live bone = @station.bone
  var is_adding_mold = false

  <title>{@bone.name}</title>
  <header>
    <hgroup>
      <h1>{@bone.name}</h1>
      <p>
        <i>{@bone.species}</i>
        if not @bone.is_on_sale { " · Off sale" }
      </p>
    </hgroup>
    <a class="button ghost" href="/bones/{id}">"See it in the catalog"</a>
    <a class="button" href="/bench/bones/{id}/edit"><Icon name={icons.pencil}/>"Edit"</a>
    <button on.click={@is_adding_mold = true}><Icon name={icons.plus}/>"New mold"</button>
  </header>
  if @is_adding_mold {
    <NewMoldDialog bone_id={id} on.close={@is_adding_mold = false}/>
  }
  if @station.molds.is_empty() {
    <p class="empty">"This bone has no mold yet, so any orders will wait."</p>
  } else {
    <Legend/>
  }
  for mold in @station.molds key mold.strip.mold { <MoldCard strip={mold.strip}/> }
}
