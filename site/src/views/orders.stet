// The buttons that give the chosen boat her orders.
import icons { Icon }
import ../helm
import ../rules/chart { Goal, destinations }
import ../rules/fleet { crate_sinkage, drum_sinkage }

pub view OrderButtons() {
  <div class="orders" role="group" aria-label="Send her with the pilot">
    <button
      class="small"
      class.primary={helm.is_then_on}
      data-tip="Add your next order to the end of her plan."
      data-tip-keys="T"
      aria-pressed={helm.is_then_on}
      disabled={not helm.can_order}
      on.click={helm.toggle_then()}
    >
      "Then"
    </button>
    for index, goal in destinations key index {
      <button
        class="small"
        data-tip={tip_for(goal)}
        disabled={not helm.can_order}
        on.click={helm.send_with_pilot(goal)}
      >
        if goal is :berth(berth) { "{berth.title}" } else { "Open Sea" }
      </button>
    }
  </div>
  <div class="orders" role="group" aria-label="Other orders">
    <button
      class="small"
      class.primary={helm.can_wait}
      data-tip="Hold her until she can sail each leg without touching bottom."
      disabled={not helm.can_wait}
      on.click={helm.wait_for_water()}
    >
      "Wait for water"
    </button>
    <button
      class="small"
      data-tip="Don’t wait for the tide, the crane or the pump."
      disabled={not helm.can_hurry}
      on.click={helm.go_now()}
    >
      "Go at once"
    </button>
    <button class="small" disabled={not helm.can_cancel} on.click={helm.drop_last_leg()}>
      "Drop last leg"
    </button>
    <button class="small" disabled={not helm.can_cancel} on.click={helm.cancel_orders()}>
      "Cancel course"
    </button>
    <button
      class="small"
      data-tip="Each crate over the side lifts her {crate_sinkage} cm, and counts as spoiled."
      disabled={not helm.can_dump}
      on.click={helm.dump_crates()}
    >
      if helm.crates_to_dump == 0 {
        "Dump crates"
      } else {
        "Dump {helm.crates_to_dump.with_noun("crate", "crates")}"
      }
    </button>
  </div>
}

pub view UndoButton() {
  <button
    class="small undo"
    data-tip="Take back your last order to her."
    data-tip-keys="Z"
    disabled={not helm.can_undo}
    on.click={helm.undo()}
  >
    <Icon name={icons.undo_2}/>"Undo"
  </button>
}

fn tip_for(goal: Goal) -> Text {
  :berth(berth) = goal else return "The more fuel she sails with, the more fish she brings back."
  if helm.boat.place is :moored(hers, _) and hers == berth and not helm.is_then_on {
    return "Go out and come back, to let an inner boat leave."
  }

  match berth {
    :market => "A crate every {berth.pace} minutes, but it’s far, and it drains."
    :pier => "Near and deep, but only a crate every {berth.pace} minutes."
    :jetty => "A drum every {berth.pace} minutes. Each one lowers her {drum_sinkage} cm."
  }
}
