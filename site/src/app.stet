// A storm console, on which a trainee operator switches a town's lights back on.
import widgets/dialog
import widgets/shortcuts
import widgets/toasts
import widgets/tooltips
import ./desk
import ./keys
import ./map/map { TownMap }
import ./panels/briefing { Briefing }
import ./panels/coach { Coach }
import ./panels/crews { Crews }
import ./panels/debrief { Debrief }
import ./panels/faults { Faults }
import ./panels/help { Help }
import ./panels/inspector { Inspector }
import ./panels/log { EventLog }
import ./panels/switching { Switching }
import ./panels/top_bar { TopBar }
import ./rules/shift

// The desk may run the shift, but only to pass a minute or to obey the trainee, and it plays the
// storm through only for the debrief. So nothing on the page can look ahead.
claim never uses shift.Shift.advance except [desk.pass_minute, desk.finish]

claim never uses shift.Shift.give_order except [
  desk.run,
  desk.run_written,
  desk.operate,
  desk.back_out,
  desk.finish,
]

view Page() {
  var listener = shortcuts.Listener()

  <div
    class="console dark"
    class.is-running={desk.is_running}
    on.keydown={if @listener.press(event, keys.commands) is some(shortcut) { keys.run(shortcut) }}
  >
    <TopBar/>
    <main>
      <TownMap/>
      <div class="under-map">
        <Inspector/>
        if desk.phase != :briefing { <Crews/> }
      </div>
    </main>
    <aside aria-label="Desk">
      match desk.phase {
        :briefing => <Briefing/>
        :on_duty => {
          <Coach/>
          <div class="work"><Faults/><Switching/></div>
        }
        :finished(review) => <Debrief review={review}/>
      }
      if desk.phase != :briefing { <EventLog/> }
    </aside>
    if desk.shows_help { <Help/> }
    <dialog.ConfirmDialog/>
    <toasts.ToastList/>
    <tooltips.Tooltips/>
  </div>
}
