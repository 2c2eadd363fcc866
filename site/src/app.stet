import widgets/toasts
import ./views/bench { Bench }

view Page() {
  <div class="page">
    <header><h1>"The Next Cleaning Test"</h1></header>
    <main><Bench/></main>
    <toasts.ToastList/>
  </div>
}
