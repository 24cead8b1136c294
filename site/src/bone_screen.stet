// One bone, as customers see it.
import ../../src/catalog
import ./drawing { Drawing }
import ./layout { Shell }

view BoneScreen(id: Text) at "/bones/{id}" in Shell {
  live listing = await Server.catalog.listing(id)
  live bone = @listing.bone

  <title>{@bone.name}</title>
  <header>
    <hgroup><h1>{@bone.name}</h1><p><i>{@bone.species}</i></p></hgroup>
  </header>
  <div class="two-columns">
    <div class="stack">
      <div class="plate"><Drawing shape={@bone.shape}/></div>
      <p class="prose">{@bone.description}</p>
    </div>
  </div>
}
