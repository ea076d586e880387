import ./board { Board }
import ./panel { News, Tally }
import ./keys
import ./wind { WindButton }
import ./rules/trail

view Page() {
  <main on.keydown={keys.down(event)} on.keyup={keys.up(event)}>
    <header>
      <h1>"Shy Treetops"</h1>
    </header>
    <Board/>
    <section class="about">
      <h2>{trail.stops[0].name}</h2>
      <p>{trail.stops[0].advice}</p>
    </section>
    <Tally/>
    <News/>
    <div class="controls"><WindButton/></div>
  </main>
}
