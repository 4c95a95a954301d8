// The chosen boat from the side, with the water and the bottom under her, all to one scale.
import ../rules/boat { Boat }
import ../rules/fleet { full_tanks }
import ../words

const pixels_per_cm = 0.13
const waterline = 30.0

pub view Gauge(boat: Boat, depth: Int, minute: Int) {
  live clearance = depth - boat.draft()

  <Section boat={boat} depth={depth}/>
  <dl>
    <div><dt>"Draws"</dt><dd id="draft">{words.meters(boat.draft())}</dd></div>
    <div id="clearance" class.trouble={@clearance < 0}>
      <dt>
        if @clearance < 0 { "Short by" } else { "Under keel" }
      </dt>
      <dd>{words.meters(@clearance.abs())}</dd>
    </div>
    <div><dt>"Fuel"</dt><dd id="fuel">"{boat.fuel} of {full_tanks}"</dd></div>
    <div class.trouble={boat.hold.aboard > 0 and minute >= boat.ice_until}>
      <dt>"Ice left"</dt>
      <dd id="ice">
        if boat.hold.aboard == 0 {
          "No fish"
        } else {
          "{words.span(max(boat.ice_until - minute, 0))}"
        }
      </dd>
    </div>
  </dl>
}

// Afloat, she rides up and down through a fixed waterline. Aground, the water falls away instead.
view Section(boat: Boat, depth: Int) {
  hull = boat.vessel.hull
  keel = waterline + F64(boat.draft()) * pixels_per_cm
  deck = keel - F64(hull.draft(hull.capacity, full_tanks)) * pixels_per_cm - 1.0
  bottom = max(keel, waterline + F64(depth) * pixels_per_cm)
  surface = bottom - F64(max(depth, 0)) * pixels_per_cm

  <svg viewBox="0 -10 310 88" role="img" aria-label="Her hull, the water and the bottom">
    <rect x="108" y={deck - 11.0} width="26" height="12" rx="2" fill="#fff"/>
    <rect x="122" y={deck - 8.0} width="9" height="4" fill="#33658a"/>
    for index in 0..boat.hold.aboard.ceil_div(4) {
      <rect
        x={142 + index % 6 * 10}
        y={deck - 5.0 * F64(1 + index / 6)}
        width="9"
        height="4.4"
        fill="#33658a"
      />
    }
    <path
      d="M 96 {deck} L 205 {deck} L 226 {deck - 4.0} Q 218 {keel} 194 {keel} L 110 {keel} Q 98 {keel} 96 {deck}"
      fill={boat.vessel.color}
    />
    <rect
      id="water-column"
      y={surface}
      width="310"
      height={bottom - surface}
      fill="#1f8fb8"
      opacity="0.5"
    />
    <rect y={bottom} width="310" height="80" fill="#b39a6e"/>
  </svg>
}
