// The preparator's first screen.
import icons { Icon }
import /src/bench
import ../layout { Shell }

view BenchScreen() at "/bench" in Shell {
  live stations = await Server.bench.stations()

  <title>"Bench"</title>
  <header>
    <h1>"Bench"</h1>
    <a class="button" href="/bench/new-bone"><Icon name={icons.plus}/>"List a bone"</a>
  </header>
  <ul class="list">
    for station in @stations {
      <li><a href="/bench/bones/{station.id}">{station.bone.name}</a></li>
    }
  </ul>
}
