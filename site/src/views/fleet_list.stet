// Every boat, with what she's doing and what she carries.
import icons { Icon }
import ../helm
import ../status { status_of }
import ../watch

pub view FleetList() {
  <ul class="fleet" aria-label="The fleet">
    for id, boat in watch.harbor.boats {
      status = status_of(watch.harbor, id)
      <li>
        <button
          id={boat.vessel.name}
          class="plain tone-{status.tone.name}"
          aria-pressed={helm.chosen == id}
          on.click={helm.choose(id)}
        >
          <span class="pennant" style.background-color={boat.vessel.color}></span>
          <strong>{boat.vessel.title}</strong>
          <span class="doing">{status.text()}</span>
          if boat.hold.aboard > 0 {
            <span class="cargo" class.warm={watch.harbor.minute >= boat.ice_until}>
              "{boat.hold.aboard}"
              <span class="sr-only">
                if boat.hold.aboard == 1 { " crate" } else { " crates" }
              </span>
              <Icon name={icons.fish}/>
            </span>
          }
        </button>
      </li>
    }
  </ul>
}
