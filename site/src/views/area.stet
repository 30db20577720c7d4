import ../rules/span { Span }
import ../rules/works { Street }
import ../state/focus
import ./scale

// A box that covers these days and this stretch, if any of the days are in the year on show.
pub view Area(period: Span, stretch: Span, street: Street, children: view(), ...div) {
  live across = scale.extent(period, focus.window)
  live down = scale.extent(stretch, Span { from: 0, to: street.length })

  if period.overlaps(focus.window) {
    <div
      class="area"
      style.left="{@across.start}%"
      style.width="{@across.size}%"
      style.top="{@down.start}%"
      style.height="{@down.size}%"
      ...
    >
      children()
    </div>
  }
}
