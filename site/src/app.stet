import icons { Icon }
import widgets/menus
import widgets/toasts
import widgets/tooltips
import ./state/session
import ./state/source { Sample }
import ./views/balance { Balance, Inconsistency }
import ./views/chart { Chart }
import ./views/commands
import ./views/diagnosis { Diagnosis }
import ./views/guide { Guide }
import ./views/on_time { OnTime }
import ./views/paste_dialog { PasteDialog }
import ./views/pileup_table { PileupTable }
import ./views/readout { Readout }
import ./views/toolbar { Toolbar }
import ./views/touch
import ./views/workers_slider { WorkersSlider }

view Page() {
  <main on.keydown={commands.press(event)}>
    <Masthead/>
    <Inconsistency/>
    <div id="bench" class="bench">
      <touch.Panel class="panel" aria-label="Curves">
        <Toolbar/>
        <WorkersSlider/>
        <Chart/>
        <OnTime/>
      </touch.Panel>
      <div class="beside">
        <Readout/>
        <Diagnosis/>
      </div>
    </div>
    <PileupTable/>
    <Balance/>
    <Guide/>
    <toasts.ToastList/>
    <tooltips.Tooltips/>
  </main>
}

view Masthead() {
  var is_pasting = false

  <header class="masthead">
    <hgroup>
      <h1>"Job Backlog Curves"</h1>
      <p>"The gap upward is the backlog. The gap sideways is how long a post waited."</p>
    </hgroup>
    <div class="row">
      <menus.Menu>
        view label() { "Samples" <Icon name={icons.chevron_down}/> }
        for sample in Sample.all {
          <menus.MenuItem on.click={session.open_sample(sample)}>{sample.title}</menus.MenuItem>
        }
      </menus.Menu>
      <button class="primary" on.click={@is_pasting = true}>
        <Icon name={icons.clipboard_paste}/>"Paste counts"
      </button>
    </div>
  </header>
  if @is_pasting { <PasteDialog on.close={@is_pasting = false}/> }
}
