// The report at the end of the watch: the fish landed fresh, and each skipper's hours on the mud.
import fields
import extra/data_table { column }
import widgets/dialog
import ../logbook
import ../rules/boat { Boat }
import ../rules/fleet { Vessel }
import ../rules/relief
import ../rules/tally { Tally, mud_minutes_per_point }
import ../survey/survey
import ../watch
import ../words

pub view Report(on.close) {
  live relief_score = Tally(relief.stand_watch(survey.open_harbor(watch.layout)).boats).score()
  live score = watch.tally.score()

  <dialog.Dialog class="report" aria-label="The harbor report" on.close={on.close()}>
    <hgroup tabindex="-1" autofocus>
      <p>"Four tides on chart {watch.layout.seed}"</p>
      <h2>{verdict(@score, @relief_score)}</h2>
    </hgroup>
    <dl class="scores">
      <div><dt>"Your score"</dt><dd id="score">"{@score}"</dd></div>
      <div><dt>"The relief harbormaster’s"</dt><dd id="relief">"{@relief_score}"</dd></div>
      <div>
        <dt>"Your best here"</dt>
        <dd id="best">"{logbook.best_on(watch.layout.seed) else @score}"</dd>
      </div>
    </dl>
    <Reckoning tally={watch.tally}/>
    <Skippers boats={watch.harbor.boats}/>
    <footer>
      <button class="ghost" on.click={on.close()}>"See the chart"</button>
      <button on.click={watch.begin(watch.layout.seed)}>"Try again"</button>
      <button class="primary" on.click={watch.begin(watch.random_seed())}>"Another harbor"</button>
    </footer>
  </dialog.Dialog>
}

fn verdict(score: Int, relief_score: Int) -> Str {
  if score > relief_score { return "The skippers are buying your drinks" }
  if score * 5 >= relief_score * 4 { return "A steady hand on the harbor" }
  if score * 5 >= relief_score * 2 {
    "Still learning the sands"
  } else {
    "A fine two days for the gulls"
  }
}

expect verdict(501, 500).starts_with("The skippers") and verdict(500, 500) == verdict(400, 500)
expect verdict(399, 500).starts_with("Still") and verdict(199, 500).ends_with("gulls")

view Reckoning(tally: Tally) {
  <div class="crates" aria-hidden="true">
    <span class="landed" style.flex-grow={tally.landed}></span>
    <span class="aboard" style.flex-grow={tally.aboard}></span>
    <span class="spoiled" style.flex-grow={tally.spoiled}></span>
  </div>
  <p id="reckoning">
    "Of {tally.caught} crates: "<b class="landed">"{tally.landed} landed fresh"</b>", "
    <b class="aboard">"{tally.aboard} still aboard"</b>" and "
    <b class="spoiled">"{tally.spoiled} spoiled"</b>". "
    "The fleet’s {words.span(tally.mud_minutes)} on the mud cost "
    "{tally.mud_penalty().with_noun("point", "points")}, at one for every {mud_minutes_per_point} minutes."
  </p>
}

data Line {
  skipper: Text,
  vessel: Vessel,
  landed: Int,
  aboard: Int,
  spoiled: Int,
  mud_minutes: Int,
}

Line is fields.Fields

fn line_for(boat: Boat) -> Line {
  Line {
    skipper: boat.vessel.skipper,
    vessel: boat.vessel,
    landed: boat.hold.landed,
    aboard: boat.hold.aboard,
    spoiled: boat.hold.spoiled,
    mud_minutes: boat.mud_minutes,
  }
}

view Skippers(boats: List<Boat>) {
  live columns = [
    column("skipper", "Skipper"),
    column("landed", "Landed", numeric: true),
    column("aboard", "Aboard", numeric: true),
    column("spoiled", "Spoiled", numeric: true),
    column("mud_minutes", "On the mud", numeric: true),
  ]
  live table = data_table.table(boats.map(line_for), line => line.skipper, @columns)
  live longest = max(boats.map(boat => boat.mud_minutes).max() else 0, 60)

  <data_table.Table table={@table} label="The skippers">
    view cell(line, field) {
      match field {
        "skipper" => <span>"{line.skipper} "<small>{line.vessel.title}</small></span>
        "mud_minutes" => <span class="mud" style.--share="{100 * line.mud_minutes / @longest}%">
          {words.span(line.mud_minutes)}
        </span>
        else => "{@table.cell_text(line, field)}"
      }
    }
  </data_table.Table>
}
