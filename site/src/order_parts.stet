// What every screen that shows an order uses.
import /share/ordering { Stage }

pub view StageBadge(stage: Stage) {
  <span class="badge stage {stage.tone}">{stage.label}</span>
}

pub view UrgentBadge() {
  <span class="badge urgent">"Urgent"</span>
}
