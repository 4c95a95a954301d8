// The title, the time and the tide, and the buttons that run the clock.
import icons { Icon }
import ../rules/tide
import ../watch { Speed }
import ../words

pub view TopBar() {
  live minute = watch.harbor.minute

  <header class="top-bar">
    <h1>"Harbor " <em>"on the"</em> " Ebb"</h1>
    <dl class="figures">
      <div><dt>"Day {words.day(@minute)}"</dt><dd id="clock">{words.clock(@minute)}</dd></div>
      <div>
        <dt>"Tide {tide.tide_number(@minute)} of {tide.tides_in_watch}"</dt>
        <dd id="level">
          {words.meters(watch.harbor.level())}
          <small>
            if tide.is_flooding(@minute) { " rising" } else { " falling" }
          </small>
        </dd>
      </div>
      <div><dt>"Landed"</dt><dd id="landed">"{watch.tally.landed}"</dd></div>
      <div><dt>"Aboard"</dt><dd id="aboard">"{watch.tally.aboard}"</dd></div>
      <div><dt>"Spoiled"</dt><dd id="spoiled">"{watch.tally.spoiled}"</dd></div>
      <div><dt>"On the mud"</dt><dd id="mud">{words.span(watch.tally.mud_minutes)}</dd></div>
    </dl>
    <ClockControls/>
  </header>
}

view ClockControls() {
  <div class="controls">
    <div class="segmented" role="group" aria-label="Speed">
      for speed in Speed.all {
        <button
          aria-label={speed.label}
          data-tip={speed.label}
          aria-pressed={watch.speed == speed}
          on.click={watch.set_speed(speed)}
        >
          match speed {
            :paused => <Icon name={icons.pause}/>
            :steady => <Icon name={icons.play}/>
            :fast => <Icon name={icons.fast_forward}/>
          }
        </button>
      }
    </div>
    if watch.harbor.is_over() {
      <button class="primary" on.click={watch.show_sheet(:report)}>"Report"</button>
    } else {
      <button
        data-tip="Skip ahead until a skipper wants orders, or two hours at most."
        data-tip-keys="N"
        on.click={watch.skip_to_next_call()}
      >
        <Icon name={icons.skip_forward}/>"Next call"
      </button>
    }
    <button
      class="ghost"
      data-tip="Start again, or change charts."
      on.click={watch.show_sheet(:new_watch)}
    >
      <Icon name={icons.map}/>"Chart {watch.layout.seed}"
    </button>
    <button
      class="ghost icon"
      aria-label="How to play"
      data-tip="How to play"
      on.click={watch.show_sheet(:help)}
    >
      <Icon name={icons.circle_question_mark}/>
    </button>
  </div>
}
