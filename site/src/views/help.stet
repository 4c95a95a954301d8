// How to play.
import widgets/dialog
import widgets/shortcuts
import ../keys
import ../rules/boat { ice_minutes }
import ../rules/fleet { crate_sinkage, drum_sinkage }
import ../rules/plan { most_legs }
import ../rules/tally { mud_minutes_per_point }
import ../words

pub view Help(on.close) {
  <dialog.Dialog class="help" aria-label="How to play" on.close={on.close()}>
    <h2 tabindex="-1" autofocus>"Standing orders for the harbormaster"</h2>
    <p>
      "You have the harbor for four tides, and each ebbs lower than the last. A crate that’s landed "
      "earns a point, and every {mud_minutes_per_point} minutes on the mud costs one."
    </p>
    <div class="halves">
      <div><Round/><Planning/><Warnings/></div>
      <shortcuts.Sheet commands={keys.commands}/>
    </div>
    <footer><button class="primary" on.click={on.close()}>"Aye aye"</button></footer>
  </dialog.Dialog>
}

view Round() {
  <ol>
    <li>
      <b>"Land her catch. "</b>"Drag a course from a boat to a quay. Market Quay is quick, but it "
      "drains. Deep Pier is slow. Her ice lasts {words.span(ice_minutes)}."
    </li>
    <li>
      <b>"Refuel her. "</b>
      "Each crate landed lifts her {crate_sinkage} cm, which opens short cuts. "
      "Each drum of fuel lowers her {drum_sinkage} cm."
    </li>
    <li><b>"Send her to sea. "</b>"The more fuel she has, the more fish she brings back."</li>
  </ol>
}

view Planning() {
  <ul>
    <li>
      <b>"Then "</b>"adds your next order to the end of her plan, for up to {most_legs} legs. Ask "
      "the pilot, or draw from her last stop. An order without it replaces her plan."
    </li>
    <li>
      <b>"Drop last leg "</b>"takes one off, and "<b>"Cancel course "</b>"all of them. "
      <b>"Wait for water "</b>"times every leg that would ground her, but "<b>"Go at once "</b>
      "hurries only her present one."
    </li>
    <li>
      <b>"Undo "</b>
      "takes back your last order to her, even if the clock has run, and then the one "
      "before. She has her old plan again, from where she is now. Dumped crates stay dumped. "
      "If Go at once cut her work short, she goes back to finish it."
    </li>
    <li>
      <b>"Fuel load, "</b>"on her card, stops the pump early. She floats longer, but catches less."
    </li>
  </ul>
}

view Warnings() {
  <ul>
    <li>
      <b>"Red hatching "</b>"is too shallow for her now. "<b>"Red dots "</b>
      "on her course are where she’ll ground by the time she gets there. Later legs are dashed."
    </li>
    <li>
      <b>"Boats raft up to three deep, "</b>
      "and an inner one can’t leave until those outside cast off."
    </li>
    <li>
      <b>"Click a quay, "</b>"and the pilot takes her the long way, by the channel. The relief "
      "harbormaster always does. Cut corners to beat his score."
    </li>
    <li><b>"To draw by keys, "</b>"tab to the chart, steer with the arrows, and press Enter."</li>
  </ul>
}
