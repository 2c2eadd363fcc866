import ./chart/triangle { Triangle }
import ./studio

view Page() {
  <main>
    <h1>"The Next Cleaning Test"</h1>
    id = studio.area_id else return
    assessment = studio.assessments.get(id) else return
    <Triangle
      aria-label="Teas triangle"
      shelf={studio.shelf}
      trials={studio.current.trials_on(id)}
      forecast={assessment.forecast}
      blend={if assessment.advice is :test(blend) { blend } else { none }}
    />
  </main>
}
