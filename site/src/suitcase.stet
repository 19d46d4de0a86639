// A bag as a picture, and as a heading.
import locale
import ../../share/bags { Bag, BagSize, Color }

// How wide and tall a bag is drawn, in a box of 64 by 80.
table outline(size: BagSize) -> (Int, Int) {
  :small  => (30, 36)
  :medium => (38, 48)
  :large  => (46, 60)
}

pub view Suitcase(color: Color, size: BagSize) {
  live (width, height) = outline(size)
  live (left, top) = (32 - @width / 2, 74 - @height)

  <svg class="suitcase" viewBox="0 0 64 80" aria-hidden="true">
    <rect class="handle" x="25" y={@top - 11} width="14" height="20" rx="3"/>
    <circle class="wheel" cx={@left + 7} cy="75" r="3.5"/>
    <circle class="wheel" cx={@left + @width - 7} cy="75" r="3.5"/>
    <rect
      class="body"
      x={@left}
      y={@top}
      width={@width}
      height={@height}
      rx="6"
      fill={color.paint}
    />
    for rib in 1..=3 {
      x = @left + @width * rib / 4
      <line class="rib" class.dots={color is :patterned} x1={x} x2={x} y1={@top + 7} y2="67"/>
    }
  </svg>
}

// `label` says whose bag it is, or who has it.
pub view BagHeading(bag: Bag, label: Str) {
  <div class="bag-heading">
    <Suitcase color={bag.color} size={bag.size}/>
    <div>
      <p class="eyebrow">{label}</p>
      <h2>{bag.title()}</h2>
      <p class="flight">"{bag.flight} · {locale.date(bag.landed)}"</p>
    </div>
  </div>
}

// Leads from a table's row to the desk's screen for that report.
pub view BagLink(id: Str, color: Color, size: BagSize, title: Str) {
  <a class="row-link" href="/desk/{id}"><Suitcase color={color} size={size}/>{title}</a>
}
