// One bone, as the preparator sees it.
import icons { Icon }
import /src/bench
import ../layout { Shell }

view StationScreen(id: Text) at "/bench/bones/{id}" in Shell {
  live station = await Server.bench.station(id)
  live bone = @station.bone

  <title>{@bone.name}</title>
  <header>
    <hgroup>
      <h1>{@bone.name}</h1>
      <p>
        <i>{@bone.species}</i>
        if not @bone.is_on_sale { " · Off sale" }
      </p>
    </hgroup>
    <a class="button ghost" href="/bones/{id}">"See it in the catalog"</a>
    <a class="button" href="/bench/bones/{id}/edit"><Icon name={icons.pencil}/>"Edit"</a>
  </header>
}
