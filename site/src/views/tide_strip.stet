// The next twelve hours of tide, against the water that the chosen boat will need.
import ../helm
import ../rules/forecast { Fix, horizon }
import ../rules/harbor { Harbor }
import ../rules/tide { turns, watch_minutes }
import ../watch
import ../words

// The drawing's x is minutes from now, and its y is centimeters below this height.
const top = 660

pub view TideStrip() {
  <section class="tide-strip" aria-label="The tide ahead">
    <header>
      <span>"The next 12 hours. "<b>"Press and slide to look ahead."</b></span>
      if helm.boat.is_home() {
        <span class="key">"Tide that {helm.boat.vessel.title} needs"</span>
      }
    </header>
    <div class="plot">
      <svg viewBox="0 0 {horizon} {top + 40}" preserveAspectRatio="none" aria-hidden="true">
        <polygon id="tide-curve" points={tide_points(watch.harbor)}/>
        <path id="mud-hours" d={mud_bands(helm.track)}/>
        <polyline id="tide-needed" points={needed_points(watch.harbor, helm.track)}/>
      </svg>
      <Notes harbor={watch.harbor}/>
      <input
        type="range"
        aria-label="Look ahead"
        aria-valuetext={words.clock(helm.shown.minute)}
        min="0"
        max={horizon}
        step="10"
        value={helm.minutes_ahead}
        on.input={helm.look_ahead(value)}
        on.pointerup={helm.look_ahead(0)}
        on.pointercancel={helm.look_ahead(0)}
        on.blur={helm.look_ahead(0)}
      />
    </div>
  </section>
}

// High and low water, the end of the watch, and a pennant for each boat that's due home.
view Notes(harbor: Harbor) {
  for turn in turns if 0 <= turn.minute - harbor.minute <= horizon {
    <span
      class="turn"
      class.high={turn.is_high}
      style.--across="{percent(turn.minute - harbor.minute)}%"
    >
      "{if turn.is_high { "High" } else { "Low" }} {words.clock(turn.minute)}, "
      "{words.meters(harbor.chart.tide.level(turn.minute))}"
    </span>
  }
  if watch_minutes - harbor.minute < horizon {
    <span class="watch-end" style.left="{percent(watch_minutes - harbor.minute)}%">
      "The watch ends at {words.clock(watch_minutes)}"
    </span>
  }
  for boat in harbor.boats {
    if boat.place is :at_sea(due) and due < min(harbor.minute + horizon, watch_minutes) {
      <span
        class="due"
        style.left="{percent(due - harbor.minute)}%"
        style.background-color={boat.vessel.color}
      ></span>
    }
  }
}

fn percent(minutes: Int) -> F64 { 100.0 * F64(minutes) / F64(horizon) }

fn tide_points(harbor: Harbor) -> Text {
  minutes = min(horizon, watch_minutes - harbor.minute)
  curve = List.filled_by(
    minutes + 1,
    ahead => "{ahead},{top - harbor.chart.tide.level(harbor.minute + ahead)}",
  )
  "0,{2 * top} {curve.join(" ")} {minutes},{2 * top}"
}

// She's aground wherever this line is above the tide.
fn needed_points(harbor: Harbor, track: [Fix]) -> Text {
  points = track.filter(fix => fix.place is not :at_sea(_)).map(fix => {
    needed = harbor.chart.seabed.height_at(fix.position) + fix.draft
    "{fix.minute - harbor.minute},{top - max(needed, -15)}"
  })

  points.join(" ")
}

fn mud_bands(track: [Fix]) -> Text {
  aground = track.filter(fix => fix.is_aground)
  aground.map(fix => "M{fix.minute - track[0].minute},0 h1 v{2 * top} h-1 z").join(" ")
}
