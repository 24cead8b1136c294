// One mold on a bone's bench screen.
import /src/strips { Strip }
import ../strip { MoldStrip }
import ../words

pub view MoldCard(strip: Strip) {
  <article class="card stack" aria-label={words.mold(strip.mold)}>
    <div class="row">
      <h2>{words.mold(strip.mold)}</h2>
      <span class="muted life">{words.life_left(strip)}</span>
    </div>
    <MoldStrip strip={strip}/>
  </article>
}
