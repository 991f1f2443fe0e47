import ./chart { Chart }
import ./kitchen { Kitchen }
import ./notebook { Notebook }
import ./play

view Page() {
  <div class="page light dish-{play.dish.name}">
    <header class="masthead">
      <hgroup>
        <h1>"Which Is More Like Hers"</h1>
        <p>"Grandmother never wrote it down. Grandfather never forgot it."</p>
      </hgroup>
    </header>
    <main>
      <Kitchen/>
      <Chart/>
      <Notebook/>
    </main>
  </div>
}
