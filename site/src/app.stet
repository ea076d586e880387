import icons { Icon }
import ./board { Board }
import ./panel { News, Tally }
import ./commands
import ./controls { Controls, Tool }
import ./help { Help }
import ./wind { WindButton }
import ./rules/trail

view Page() {
  <main on.keydown={commands.key_down(event)} on.keyup={commands.key_up(event)}>
    <header>
      <h1>"Shy Treetops"</h1>
      <Tool does={:help} class="ghost icon" aria-label="How to play">
        <Icon name={icons.circle_question_mark}/>
      </Tool>
    </header>
    <Board/>
    <section class="about">
      <h2>{trail.stops[0].name}</h2>
      <p>{trail.stops[0].advice}</p>
    </section>
    <Tally/>
    <News/>
    <Controls/>
    if commands.overlay == :help { <Help/> }
  </main>
}
