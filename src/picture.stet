// Lays out the slow-motion SVG.
import markup
import ./animation { Projector, number }
import ./design { Design, Side }
import ./dial
import ./film { Film }
import ./phases
import ./report
import ./run { Run }
import ./works

const style: Html = embed "style.html"

pub fn draw(run: Run, film: Film, slowdown: F64) -> Html {
  projector = Projector { window: film.window, slowdown }
  moving = works.draw(run.design, film, projector)
  shown = "{report.time(film.window.from)} to {report.time(film.window.to)}"
  """
    <svg xmlns="http://www.w3.org/2000/svg" viewBox="0 0 1200 860">
    <title>The clock {run.verdict().words}</title>
    {style}
    <rect class="paper" width="1200" height="860"/>
    <text class="title" x="30" y="52">The clock {run.verdict().words}</text>
    <text class="note" x="1170" y="50" text-anchor="end">{shown} of the run, {number(slowdown)} times slower</text>
    <rect class="panel" x="30" y="76" width="600" height="600"/>
    <svg x="30" y="76" width="600" height="600" viewBox="{works.whole_view(run.design)}">{moving}</svg>
    {close_up(run.design, :entry, 650, moving, phases.badges(film, projector, :entry))}
    {close_up(run.design, :exit, 920, moving, phases.badges(film, projector, :exit))}
    <g transform="translate(650 380)"><rect class="panel" width="250" height="296"/>{phases.lamps(film, projector)}</g>
    <g transform="translate(920 380)"><rect class="panel" width="250" height="296"/>{dial.draw(run.design, film, projector)}</g>
    <rect class="panel" x="30" y="696" width="1140" height="144"/>
    <g transform="translate(50 696)">{phases.strip(run, film, projector)}</g>
    </svg>

    """
}

fn close_up(design: Design, side: Side, x: Int, moving: Html, badges: [Html]) -> Html {
  """
    <g transform="translate({x} 76)">
    <rect class="panel" width="250" height="284"/>
    <svg y="34" width="250" height="250" viewBox="{works.close_view(design, side)}">{moving}</svg>
    <text class="heading" x="12" y="23">The {side.name} face</text>{badges}
    </g>
    """
}
