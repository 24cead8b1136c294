// The preparator's first screen: what to pour, which molds to make, and what to send.
import icons { Icon }
import /share/bone { Quality }
import /share/text_direction { isolate }
import /src/bench { Station }
import ../drawing { Drawing }
import ../layout { Shell }
import ../order_parts { UrgentBadge }
import ../strip { Legend, MoldStrip }
import ../words
import ./pour_button { PourButton }
import ./tags { TagLine }
import ./worklists

view BenchScreen() at "/bench" in Shell {
  live stations = await Server.bench.stations()

  <title>"Bench"</title>
  <header>
    <h1>"Bench"</h1>
    <a class="button" href="/bench/new-bone"><Icon name={icons.plus}/>"List a bone"</a>
  </header>
  if @stations.is_empty() {
    <p class="empty">"Begin by listing a bone, and then its first mold."</p>
    return
  }
  <Totals stations={@stations}/>
  <div class="two-columns">
    <ToPour stations={@stations}/>
    <div class="stack">
      <div class="card panel">
        <MoldsToMake stations={@stations.filter(it => not it.waiting.is_empty())}/>
      </div>
      <div class="card panel">
        <ToSend stations={@stations}/>
      </div>
    </div>
  </div>
  <section>
    <h2>"All bones"</h2>
    <ul class="list bones">
      for station in @stations { <BoneRow station={station}/> }
    </ul>
  </section>
}

view Totals(stations: List<Station>) {
  <dl class="stats">
    <div>
      <dt>"Ordered casts to pour"</dt>
      <dd>"{stations.sum(it => it.molds.sum(worklists.ordered_casts))}"</dd>
    </div>
    <div>
      <dt>"Waiting for a new mold"</dt>
      <dd>"{stations.sum(it => it.waiting.sum(batch => batch.count))}"</dd>
    </div>
    <div>
      <dt>"Made and not yet sent"</dt>
      <dd>"{stations.sum(it => it.made.sum(batch => batch.count))}"</dd>
    </div>
    <div><dt>"Spares in the drawer"</dt><dd>"{stations.sum(it => it.drawer.size)}"</dd></div>
  </dl>
}

view ToPour(stations: List<Station>) {
  live to_pour = worklists.to_pour(stations)

  <div class="stack">
    <h2>"Pour next"</h2>
    if @to_pour.is_empty() {
      <p class="empty">"No orders are booked on any mold."</p>
    } else {
      <Legend/>
    }
    for job in @to_pour key (job.next.bone_id, job.next.mold) {
      <article class="card stack job">
        <div class="row">
          <div class="grow">
            <h3>
              <a href="/bench/bones/{job.next.bone_id}">{isolate(job.bone)}</a>
              <span class="muted">" · {words.cast(job.next.mold, job.next.number)}"</span>
            </h3>
            <TagLine tag={job.next.tag} is_urgent={job.mold.queue[0].is_urgent}/>
          </div>
          <PourButton bone={job.bone} mold={job.mold} next={job.next}/>
        </div>
        <MoldStrip strip={job.mold.strip}/>
        for run in job.mold.queue[1..] if run.is_urgent {
          <div class="row later">
            <span class="number muted">"From cast {run.first}"</span>
            <TagLine tag={run.tag} is_urgent={true}/>
          </div>
        }
      </article>
    }
  </div>
}

view MoldsToMake(stations: List<Station>) {
  <h2>"Molds to make"</h2>
  if stations.is_empty() { <p class="muted">"Nobody is waiting for a new mold."</p> }
  <ul class="list shortages">
    for station in stations {
      <li>
        <div><a href="/bench/bones/{station.id}">{isolate(station.bone.name)}</a></div>
        if station.waiting.any(it => it.is_urgent) { <UrgentBadge/> }
        for quality in Quality.all {
          count = station.waiting.filter(it => it.tag.quality == quality).sum(it => it.count)
          if count > 0 {
            <span class="badge {quality.name}">"{count} {quality.name}"</span>
          }
        }
      </li>
    }
  </ul>
}

view ToSend(stations: List<Station>) {
  live to_send = worklists.to_send(stations)

  <h2>"Casts to send"</h2>
  if @to_send.is_empty() {
    <p class="muted">"No order has casts that can be sent now."</p>
  }
  <ul class="list parcels">
    for parcel in @to_send {
      <li>
        <div>
          <a href="/orders/{parcel.order}">{parcel.title}</a>
          for i, casts in parcel.contents key i { <small>{casts}</small> }
        </div>
        if parcel.is_urgent { <UrgentBadge/> }
        if parcel.sending is :together { <span class="badge">{parcel.sending.label}</span> }
      </li>
    }
  </ul>
}

view BoneRow(station: Station) {
  in_use = station.molds.filter(mold => mold.next is not none)

  <li>
    <span class="plate thumbnail"><Drawing shape={station.bone.shape}/></span>
    <div>
      <a href="/bench/bones/{station.id}">{isolate(station.bone.name)}</a>
      if in_use.is_empty() { <small>"No mold in use"</small> }
      for mold in in_use key mold.strip.mold {
        <small>"{words.mold(mold.strip.mold)}: {words.life_left(mold.strip)}"</small>
      }
    </div>
    if not station.bone.is_on_sale { <span class="badge">"Off sale"</span> }
  </li>
}
