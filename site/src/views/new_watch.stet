// The dialog for starting again, on this chart or another.
import widgets/dialog
import ../survey/layout { Seed }
import ../watch

pub view NewWatch(on.close) {
  var seed: Seed? = watch.layout.seed

  <dialog.Dialog aria-label="Start a new watch" on.close={on.close()}>
    <h2>"Start a new watch"</h2>
    <form on.submit={watch.begin(@seed else return)}>
      <label>
        "Chart number"
        <input inputmode="numeric" value={edit @seed}/>
        <small>"Each number is its own harbor. Starting gives up the watch that you’re on."</small>
      </label>
      <footer>
        <button type="button" class="ghost" on.click={on.close()}>"Keep this watch"</button>
        <button type="button" on.click={watch.begin(watch.random_seed())}>"Surprise me"</button>
        <button class="primary" disabled={@seed is none}>"Start"</button>
      </footer>
    </form>
  </dialog.Dialog>
}
