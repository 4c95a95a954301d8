// Harbor on the Ebb: berth and release fishing boats in a harbor that drains twice a day.
import widgets/toasts
import widgets/tooltips
import ./helm
import ./views/boat_card { BoatCard }
import ./views/chart_table { ChartTable }
import ./views/fleet_list { FleetList }
import ./views/tide_strip { TideStrip }
import ./views/top_bar { TopBar }

view Page() {
  <div class="office dark" on.keydown.escape={helm.drop_gesture()}>
    <TopBar/>
    <main class="desk">
      <div class="chart-frame"><ChartTable/></div>
      <TideStrip/>
    </main>
    <aside class="side-panel"><FleetList/><BoatCard/></aside>
    <toasts.ToastList/>
    <tooltips.Tooltips/>
  </div>
}
