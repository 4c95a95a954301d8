// The title, the time and the tide, and the buttons that run the clock.
import icons { Icon }
import ../rules/tide
import ../watch { Speed }
import ../words

pub view TopBar() {
  live minute = watch.harbor.minute

  <header class="top-bar">
    <h1>"Harbor " <em>"on the"</em> " Ebb"</h1>
    <dl class="figures">
      <div><dt>"Day {words.day(@minute)}"</dt><dd id="clock">{words.clock(@minute)}</dd></div>
      <div>
        <dt>"Tide {tide.tide_number(@minute)} of {tide.tides_in_watch}"</dt>
        <dd id="level">
          {words.meters(watch.harbor.level())}
          <small>
            if tide.is_flooding(@minute) { " rising" } else { " falling" }
          </small>
        </dd>
      </div>
    </dl>
    <div class="segmented" role="group" aria-label="Speed">
      for speed in Speed.all {
        <button
          aria-label={speed.label}
          aria-pressed={watch.speed == speed}
          on.click={watch.set_speed(speed)}
        >
          match speed {
            :paused => <Icon name={icons.pause}/>
            :steady => <Icon name={icons.play}/>
            :fast => <Icon name={icons.fast_forward}/>
          }
        </button>
      }
    </div>
  </header>
}
