import ./chart { Chart }

view Page() {
  <div class="page light">
    <header class="masthead">
      <hgroup>
        <h1>"Which Is More Like Hers"</h1>
        <p>"Grandmother never wrote it down. Grandfather never forgot it."</p>
      </hgroup>
    </header>
    <main>
      <Chart/>
    </main>
  </div>
}
