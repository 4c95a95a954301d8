// The chosen boat: how she sits in the water, and what lies ahead of her.
import ../helm
import ../rules/boat { Boat }
import ../rules/fleet { full_tanks }
import ../status
import ../watch
import ../words
import ./gauge { Gauge }
import ./orders { OrderButtons, UndoButton }

pub view BoatCard() {
  live vessel = helm.boat.vessel

  <section class="boat-card" aria-label="The chosen boat" style.border-top-color={@vessel.color}>
    <header>
      <h2>{@vessel.title}</h2>
      <p>"{@vessel.skipper}’s {@vessel.hull.name}"</p>
    </header>
    if helm.boat.is_home() {
      minute = watch.harbor.minute
      <Gauge
        boat={helm.boat}
        depth={watch.harbor.chart.depth(helm.boat.position, minute)}
        minute={minute}
      />
      <Load boat={helm.boat}/>
      <div class="heading-row">
        <h3>"Drag a course, or have the pilot take her"</h3>
        <UndoButton/>
      </div>
      <OrderButtons/>
      if not watch.harbor.is_over() { <Outlook/> }
    } else {
      <p>"She’s out on the fishing grounds."</p>
    }
  </section>
}

view Load(boat: Boat) {
  <div class="load">
    <label for="load">"Fuel load"</label>
    <input
      id="load"
      type="range"
      min="0"
      max={full_tanks}
      aria-valuetext={purchase(boat)}
      value={boat.load}
      disabled={not helm.can_order}
      on.input={helm.set_load(value)}
    />
    <span id="catch">{purchase(boat)}</span>
  </div>
  if boat.fuel > boat.load {
    <p id="surplus">
      "She keeps the {boat.fuel.with_noun("drum", "drums")} aboard, for "
      "{boat.vessel.hull.catch_with(boat.fuel)} crates."
    </p>
  }
}

fn purchase(boat: Boat) -> Text {
  "{boat.load.with_noun("drum buys", "drums buy")} {boat.vessel.hull.catch_with(boat.load)} crates"
}

view Outlook() {
  if status.plan_of(watch.harbor, helm.chosen) is some(plan) { <p id="plan">"To {plan}"</p> }
  <h3>"If you give no more orders"</h3>
  <ol id="outlook">
    for index, prospect in helm.prospects key index {
      <li class.trouble={prospect.is_trouble()}>
        <time>{words.clock(prospect.minute)}</time>
        <span>
          for place, piece in words.unbreakable_pieces(prospect.text()) key place {
            " "<span class="unbroken">{piece}</span>
          }
        </span>
      </li>
    }
  </ol>
  if helm.prospects.is_empty() { <p>"She lies safely afloat."</p> }
}
