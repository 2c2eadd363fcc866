import widgets/dialog
import widgets/tabs
import widgets/toasts
import widgets/tooltips
import ./chart/triangle
import ./collection { Collection }
import ./rules/painting { Painting }
import ./rules/record
import ./screens { Screen }
import ./studio
import ./studio/unreadable
import ./views/answers
import ./views/bench { Bench }
import ./views/help { Help }
import ./views/next_step
import ./views/painting_menu { PaintingMenu, ask_for_new_painting }
import ./views/report { Report }
import ./views/solvents { Solvents }
import ./views/storage_alerts { StorageAlerts }

// No button erases a trial until she has said yes to a question.
claim before Painting.strike(_, _, _, _) { dialog.confirm returned true }
claim before Painting.remove_area(_, _, _) { dialog.confirm returned true }
claim before Collection.remove(_, _, _) { dialog.confirm returned true }
claim before Collection.restart_practice(_, _) { dialog.confirm returned true }
claim before unreadable.erase_set_aside(_) { dialog.confirm returned true }

// Nor does one relabel a trial until she has.
claim before Painting.correct_solvent(_, _, _, _, agreed) {
  agreed == 0 or dialog.confirm returned true
}

// An answer is recorded only for the color and the blend that its form named when it was drawn.
claim before Painting.record(_, area, trial) {
  answers.subject(area: area, blend: trial.blend) called
}

// She settles only for the blend that the button named when it was drawn.
claim before Painting.settle(_, _, blend) { next_step.settle_label(blend: blend) called }

// A record from outside is taken in only after a file has passed its checks.
claim before Collection.adopt(_, _) { record.parse returned _ }

view Page() {
  <div class="page">
    <header>
      <h1>"The Next Cleaning Test"</h1>
      <PaintingMenu/>
      <tabs.Tabs
        id="screens"
        class="tabs"
        aria-label="Screens"
        items={Screen.all}
        selected={screens.showing}
        on.select={screens.show(value)}
      >
        view label(screen) { {screen.label} }
      </tabs.Tabs>
      <div class="help"><Help/></div>
    </header>
    <main key={studio.painting_id}>
      <StorageAlerts/>
      <tabs.Panel id="screens" class="panel">
        match screens.showing {
          :bench => {
            if studio.is_practice { <Welcome/> }
            <Bench/>
          }
          :solvents => <Solvents/>
          :report => <Report/>
        }
      </tabs.Panel>
    </main>
    <triangle.Definitions/>
    <dialog.ConfirmDialog/>
    <tooltips.Tooltips/>
    <toasts.ToastList/>
  </div>
}

view Welcome() {
  <p class="welcome">
    "Find the mildest solvent blend that lifts old varnish and leaves the paint alone, one tiny swab at a time. Practice on this make-believe still life, or "
    <button class="link" on.click={ask_for_new_painting()}>"start your own painting"</button>
    "."
  </p>
}
