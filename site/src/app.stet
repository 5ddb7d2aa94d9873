import widgets/tooltips
import ./figure/figure { Figure }
import ./state

view Page() {
  <div class="page">
    <header class="masthead">
      <h1>"Gaps in the Fossil Record"</h1>
    </header>
    <main>
      <p class="total"><strong>{state.survey.total.text()}</strong>" million years missing"</p>
      <Figure/>
    </main>
    <tooltips.Tooltips/>
  </div>
}
