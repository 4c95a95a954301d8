// Harbor on the Ebb: berth and release fishing boats in a harbor that drains twice a day.
import widgets/shortcuts
import widgets/toasts
import widgets/tooltips
import ./keys { commands, run }
import ./helm
import ./views/boat_card { BoatCard }
import ./views/chart_table { ChartTable }
import ./views/fleet_list { FleetList }
import ./views/help { Help }
import ./views/new_watch { NewWatch }
import ./watch
import ./views/report { Report }
import ./views/tide_strip { TideStrip }
import ./views/top_bar { TopBar }

view Page() {
  var listener = shortcuts.Listener()

  fn hear_key(event: KeyEvent) {
    if event.key == "Escape" { helm.let_go() }
    if @listener.press(event, commands) is some(chosen) { run(chosen) }
  }

  <div class="office dark" on.keydown={hear_key(event)}>
    <TopBar/>
    <main class="desk">
      <div class="chart-frame"><ChartTable/></div>
      <TideStrip/>
    </main>
    <aside class="side-panel"><FleetList/><BoatCard/></aside>
    if watch.sheet is some(sheet) {
      match sheet {
        :help => <Help on.close={watch.show_sheet(none)}/>
        :new_watch => <NewWatch on.close={watch.show_sheet(none)}/>
        :report => <Report on.close={watch.show_sheet(none)}/>
      }
    }
    <toasts.ToastList/>
    <tooltips.Tooltips/>
  </div>
}
