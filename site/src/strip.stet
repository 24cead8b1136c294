// Draws a mold as a row of its casts, with a bar over those that are sharp.
import /share/cast_use { CastUse }
import /src/strips { Cell, Strip }
import ./words

// With `marks_orders`, the cells whose order the reader may see are ringed.
pub view MoldStrip(strip: Strip, marks_orders: Bool = false) {
  <ol class="strip" aria-label="Casts of {words.mold(strip.mold)}">
    for cell in strip.cells {
      is_sharp = cell.number <= strip.limits.sharp
      <li
        class.sharp={is_sharp}
        data-tip={describe(cell, is_sharp)}
        aria-label={describe(cell, is_sharp)}
      >
        <span
          class="cell use-{cell.use.name}"
          class.marked={marks_orders and cell.order is not none}
        >
          "{cell.number}"
        </span>
      </li>
    }
  </ol>
}

fn describe(cell: Cell, is_sharp: Bool) -> Text {
  sharpness = if is_sharp { ", sharp" } else { "" }
  order = cell.order.map(number => " {number}") else ""
  "Cast {cell.number}{sharpness}: {cell.use.label}{order}"
}

pub view Legend() {
  <ul class="legend" aria-label="Key">
    <li><span class="bar"></span>"Sharp"</li>
    for use in CastUse.all if use is not :lost {
      <li><span class="cell use-{use.name}"></span>{use.label}</li>
    }
  </ul>
}
