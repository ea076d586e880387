import ./board { Board }
import ./panel { News, Tally }
import ./rules/trail

view Page() {
  <main>
    <header>
      <h1>"Shy Treetops"</h1>
    </header>
    <Board/>
    <section class="about">
      <h2>{trail.stops[0].name}</h2>
      <p>{trail.stops[0].advice}</p>
    </section>
    <Tally/>
    <News/>
  </main>
}
