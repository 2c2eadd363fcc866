import widgets/dialog
import widgets/toasts
import widgets/tooltips
import ./views/bench { Bench }

view Page() {
  <div class="page">
    <header><h1>"The Next Cleaning Test"</h1></header>
    <main><Bench/></main>
    <dialog.ConfirmDialog/>
    <tooltips.Tooltips/>
    <toasts.ToastList/>
  </div>
}
