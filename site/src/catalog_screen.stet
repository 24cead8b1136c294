// The first screen, which anyone can see.
import text_search
import /share/text_direction { isolate }
import /src/catalog { Listing }
import ./drawing { Drawing }
import ./layout { Shell }
import ./words

view CatalogScreen(edit search: Text = "") at "/" in Shell {
  live listings = await Server.catalog.on_sale()
  live found =
    @listings.filter(it => text_search.contains("{it.bone.name} {it.bone.species}", @search.trim()))

  <section class="hero">
    <h1>"Casts of Australia's extinct marsupials"</h1>
    <p>
      "Each one is poured by hand, in a rubber mold that wears a little every time. The first few are sharp enough to measure, and we keep those for research. The rest are for classrooms and galleries."
    </p>
  </section>
  if @listings.is_empty() {
    <p class="empty">"No bones are on sale yet."</p>
  } else {
    <input
      type="search"
      aria-label="Search"
      placeholder="Search by animal or bone"
      value={edit @search}
    />
    if @found.is_empty() { <p class="empty">"No bone matches that."</p> }
    <ul class="cards">
      for listing in @found { <BoneCard listing={listing}/> }
    </ul>
  }
}

view BoneCard(listing: Listing) {
  <li class="card">
    <Drawing shape={listing.bone.shape}/>
    <hgroup>
      <h2><a href="/bones/{listing.id}">{isolate(listing.bone.name)}</a></h2>
      <p><i>{isolate(listing.bone.species)}</i></p>
    </hgroup>
    for offer in listing.offers {
      <p class="offer">
        <span class="badge {offer.quality.name}">{offer.quality.label}</span>
        <span class="muted stock">{words.stock(offer.available)}</span>
        <b class="number">{words.dollars(offer.price)}</b>
      </p>
    }
  </li>
}
