// Draws the wheel, the catch and the pendulum, in millimeters around the wheel's center.
import markup
import math { tau }
import ./animation { Projector, number }
import ./design { Design, Side }
import ./film { Film }
import ./outline { Outline, at_bearing }
import ./parts { Parts, root_bearing }

// The parts have no stroke, which would make them seem to overlap where they only touch.
pub fn draw(design: Design, film: Film, projector: Projector) -> Html {
  shapes = Parts(design)

  // Browsers keep few digits of an angle, so the turns before the film are left out.
  turns = (film.frames[0].pose.wheel / tau).floor()
  wheel_keys =
    film.frames.map(frame => (frame.seconds, (frame.pose.wheel - turns * tau).to_degrees()))
  anchor_keys = film.frames.map(frame => (frame.seconds, frame.pose.anchor.to_degrees()))
  hung = number(shapes.pivot.y)
  """
    <g transform="translate(0 {hung})">{projector.turning("pendulum", :turn, anchor_keys, pendulum(design))}</g>
    {projector.turning("wheel", :turn, wheel_keys, wheel(design, shapes))}
    <g transform="translate(0 {hung})">{projector.turning("catch", :turn, anchor_keys, anchor(shapes))}</g>
    """
}

// A square view that holds everything.
pub fn whole_view(design: Design) -> Text {
  radius = design.wheel.radius_mm
  size = design.pivot_mm() + 1.8 * radius
  view_box(0.0, 1.58 * radius - size / 2.0, size)
}

// A square view of the place where a face meets the teeth.
pub fn close_view(design: Design, side: Side) -> Text {
  radius = design.wheel.radius_mm
  center = at_bearing(radius, side.sign * design.anchor.span_teeth * design.pitch() / 2.0)
  view_box(center.x, center.y, 1.7 * max(design.pitch() * radius, design.tooth.height_mm))
}

fn view_box(x: F64, y: F64, size: F64) -> Text {
  [x - size / 2.0, y - size / 2.0, size, size].map(value => number(value)).join(" ")
}

fn polygon(name: Str, shape: Outline) -> Html {
  points = shape.corners.map(corner => "{number(corner.x)},{number(corner.y)}").join(" ")
  "<polygon class=\"{name}\" points=\"{points}\"/>"
}

fn wheel(design: Design, shapes: Parts) -> Html {
  band = shapes.rim * 0.15
  middle = shapes.rim - band / 2.0
  spokes = List
    .filled_by(5, spoke => {
      end = at_bearing(middle, tau * F64(spoke) / 5.0)
      "M0 0L{number(end.x)} {number(end.y)}"
    })
    .join("")

  var teeth = List<Html>()
  size = min(band * 0.6, design.pitch() * middle * 0.5)
  for index, tooth in shapes.teeth {
    is_worn = design.wheel.worn.any(wear => wear.tooth == index + 1)
    bearing = root_bearing(design, index).to_degrees()
    teeth.push(polygon(if is_worn { "tooth worn" } else { "tooth" }, tooth))
    teeth.push("""
      <text class="engraved" font-size="{number(size)}" y="{number(size * 0.35 - middle)}" transform="rotate({number(bearing)})">{index + 1}</text>
      """)
  }

  """
    <circle class="rim" r="{number(middle)}" stroke-width="{number(band)}"/>
    <path class="rim" d="{spokes}" stroke-width="{number(band * 0.6)}"/>
    {teeth}<circle class="tooth" r="{number(band * 1.2)}"/><circle class="pin" r="{number(band * 0.4)}"/>
    """
}

fn anchor(shapes: Parts) -> Html {
  hub = min((-shapes.pivot.y - shapes.radius) / 2.5, shapes.radius / 8.0)
  pieces = shapes.pieces.map(piece => polygon(piece.kind.name, piece.outline))
  "{pieces}<circle class=\"arm\" r=\"{number(hub)}\"/><circle class=\"pin\" r=\"{number(hub * 0.35)}\"/>"
}

// It hangs behind the wheel. The dashes stand for the length that there's no room to draw.
fn pendulum(design: Design) -> Html {
  radius = design.wheel.radius_mm
  cut = design.pivot_mm() + 1.05 * radius
  bob = cut + 0.34 * radius
  """
    <g transform="rotate({number(-design.anchor.tilt_degrees)})" stroke-width="{number(radius / 40.0)}">
    <path class="rod" d="M0 0V{number(cut)}"/>
    <path class="rod" d="M0 {number(cut)}V{number(bob)}" stroke-dasharray="{number(radius / 40.0)}"/>
    <circle class="bob" cy="{number(bob)}" r="{number(radius * 0.16)}"/>
    </g>
    """
}
