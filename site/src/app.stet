import site
import widgets/dialog
import widgets/tabs
import widgets/toasts
import widgets/tooltips
import ./session
import ./sharing { BrowserCopier, Copier }
import ./views/clicks { RoomBelow }
import ./views/comparison { Comparison }
import ./views/farm_tabs { FarmTabs }
import ./views/field_sheets { FieldSheets }
import ./views/masthead { Masthead }
import ./views/pattern_sheet { PatternSheet }
import ./views/settings { DrillSettings, FarmSettings }
import ./views/shut_off_map { ShutOffMap }

with Copier = BrowserCopier {}

const config = site.Config { base: "./" }

view Page() {
  <Masthead/>
  <main class="workbench" on.mount={clicks.listen()}>
    <div class="controls">
      <DrillSettings/>
      <FarmSettings key={session.farm_key} member={session.pairing.farm}/>
    </div>
    <div class="results">
      <FarmTabs/>
      <tabs.Panel id="farms" class="farm-panel">
        <FieldSheets key={session.farm_key} pairing={session.pairing}/>
        <PatternSheet pairing={session.pairing} name={session.farm_name}/>
      </tabs.Panel>
      <ShutOffMap/>
      <Comparison/>
    </div>
  </main>
  <RoomBelow/>
  <dialog.ConfirmDialog/>
  <toasts.ToastList/>
  <tooltips.Tooltips/>
}
