// The first screen, which anyone can see.
import ../../src/catalog
import ./layout { Layout }

view CatalogScreen() at "/" in Layout {
  live listings = await Server.catalog.on_sale()

  <h1>"Casts Left in the Mold"</h1>
  for listing in @listings { <h2>{listing.bone.name}</h2> }
}
