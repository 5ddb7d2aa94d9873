import ./key_table { KeyTable }

pub view Tables() {
  <section class="tables plate" aria-label="Finds">
    <h2>"Key finds"</h2>
    <KeyTable/>
  </section>
}
