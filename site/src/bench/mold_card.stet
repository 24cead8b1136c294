// One mold on a bone's bench screen, with its sequence.
import /src/bench { BenchMold, Run }
import ../strip { MoldStrip }
import ../words
import ./mold_forms { ReviseDialog }
import ./pour_button { PourButton }
import ./tags { TagLine }

pub view MoldCard(bone_id: Text, bone: Str, mold: BenchMold) {
  var is_revising = false

  strip = mold.strip

  <article class="card stack" aria-label={words.mold(strip.mold)}>
    <div class="row">
      <hgroup class="grow">
        <h2>{words.mold(strip.mold)}</h2><p class="life">{words.life_left(strip)}</p>
      </hgroup>
      <button
        class="ghost"
        aria-label="Revise {words.mold(strip.mold)}"
        on.click={@is_revising = true}
      >
        "Revise"
      </button>
      if mold.next is some(next) { <PourButton bone={bone} mold={mold} next={next}/> }
    </div>
    <MoldStrip strip={strip}/>
    if not mold.queue.is_empty() {
      <ol class="list queue" aria-label="Sequence">
        for run in mold.queue {
          <li>
            <span class="number muted casts">{numbers(run)}</span>
            <TagLine tag={run.tag} is_urgent={run.is_urgent}/>
          </li>
        }
      </ol>
    }
  </article>
  if @is_revising {
    <ReviseDialog bone_id={bone_id} strip={strip} on.close={@is_revising = false}/>
  }
}

fn numbers(run: Run) -> Text {
  if run.first == run.last { "Cast {run.first}" } else { "Casts {run.first}–{run.last}" }
}
