// One bone, as customers see it.
import /share/text_direction { isolate }
import /src/account
import /src/catalog
import /src/strips { Strip }
import ./add_form { AddForm, OfferText }
import ./drawing { Drawing }
import ./layout { Shell }
import ./strip { Legend, MoldStrip }
import ./words

view BoneScreen(id: Text) at "/bones/{id}" in Shell {
  live listing = await Server.catalog.listing(id)
  live strips = await Server.catalog.molds_in_use(id)
  live viewer = await Server.account.viewer()
  live bone = @listing.bone

  <title>{isolate(@bone.name)}</title>
  <header>
    <hgroup><h1>{isolate(@bone.name)}</h1><p><i>{isolate(@bone.species)}</i></p></hgroup>
  </header>
  <div class="two-columns">
    <div class="stack">
      <div class="plate"><Drawing shape={@bone.shape}/></div>
      <p class="prose">{isolate(@bone.description)}</p>
      <Molds strips={@strips}/>
    </div>
    if not @bone.is_on_sale {
      <p class="alert">"This bone isn't on sale at the moment."</p>
    } else if @viewer is not none {
      <AddForm listing={@listing}/>
    } else {
      <div class="card stack">
        <h2>"Order casts"</h2>
        for offer in @listing.offers { <OfferText offer={offer}/> }
        <a class="button primary" href="/sign-in?bone={id}">"Sign in to order"</a>
      </div>
    }
  </div>
}

view Molds(strips: List<Strip>) {
  <h2>"What's left in the mold"</h2>
  if strips.is_empty() {
    <p class="empty">"There's no mold in use. Orders wait for the next one."</p>
    return
  }
  for strip in strips {
    <p><b>{words.mold(strip.mold)}</b><span class="muted">" · {words.life_left(strip)}"</span></p>
    <MoldStrip strip={strip}/>
  }
  <Legend/>
}
