// The page: the map, with its panels and controls laid over it.
import site
import widgets/dialog
import widgets/toasts
import widgets/tooltips
import ./display
import ./panels/almanac { Almanac, MudLedger }
import ./panels/card { Card }
import ./panels/chart_key { ChartKey }
import ./panels/controls { PilotControls, TimeControls }
import ./panels/help { HelpSheet }
import ./panels/labels { Labels }
import ./panels/map { MapCanvas }
import ./panels/shortcuts
import ./panels/toolbar { Toolbar }
import ./panels/way_marks { WayMarks }
import ./session
import ./viewing

const config = site.Config { wasm: ["site/src/world"] }

view Page() {
  // A pinch on a trackpad comes as the wheel with Ctrl, and would enlarge the page.
  <main
    class="dark"
    on.keydown={shortcuts.hear(event)}
    on.wheel={if event.ctrl { event.prevent_default() }}
  >
    <MapCanvas/>
    if display.has_shown and session.report is some(report) {
      <Labels homes={report.homes}/>
      if viewing.way is some(way) { <WayMarks way={way}/> }
      <Almanac now={report.now} thriving={report.thriving()} houses={report.homes.size}/>
      <TimeControls/>
      <PilotControls/>
      if viewing.chart_kind is some(kind) { <ChartKey kind={kind} reading={viewing.reading}/> }
      if viewing.picked is some(house) and viewing.way is some(way) {
        <Card key={house} home={report.homes[house]} way={way}/>
      }
      <Toolbar bundles={report.bundles}/>
      <MudLedger mud={report.mud}/>
    }
    if display.has_gpu == false { <p class="panel no-gpu">"This page needs WebGPU."</p> }
    <HelpSheet/>
    <toasts.ToastList/>
    <tooltips.Tooltips/>
    <dialog.ConfirmDialog/>
  </main>
}
