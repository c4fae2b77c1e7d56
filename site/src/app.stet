// A storm console, on which a trainee operator switches a town's lights back on.
import ./map/map { TownMap }

view Page() {
  <div class="console dark">
    <main><TownMap/></main>
  </div>
}
