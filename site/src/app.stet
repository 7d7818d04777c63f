import ./keeper
import ./views/stage { Stage }

view Page() {
  <main>
    <header class="masthead">
      <h1>"The Dinosaur Dancing Ground"</h1>
      <p>"Spring {keeper.year}"</p>
    </header>
    <Stage/>
  </main>
}
