// How the bench names the order that a cast is for.
import /share/text_direction { isolate }
import /src/bench { Tag }
import ../order_parts { UrgentBadge }

// No tag means that the cast goes in the drawer.
pub view TagLine(tag: Tag?, is_urgent: Bool) {
  <span class="tag">
    if tag is some(found) {
      <span class="badge {found.quality.name}">{found.quality.label}</span>
      <a href="/orders/{found.order}">{describe(found)}</a>
      if is_urgent { <UrgentBadge/> }
    } else {
      <span class="badge">"Spare"</span>
      <span class="muted">"For the drawer"</span>
    }
  </span>
}

pub fn describe(tag: Tag) -> Text { "{isolate(tag.institution)} ({tag.order})" }
