import icons { Icon }
import ./board { Board }
import ./chooser { Chooser }
import ./commands
import ./controls { Controls, Tool }
import ./double_clicks
import ./help { Help }
import ./panel { About, News, Tally }

view Page() {
  <main
    on.mount={double_clicks.stop_ignored_clicks()}
    on.pointerdown={double_clicks.judge(event)}
    on.keydown={commands.key_down(event)}
    on.keyup={commands.key_up(event)}
  >
    <header>
      <h1>"Shy Treetops"</h1>
      <Tool does={:groves} class="ghost"><Icon name={icons.trees}/>"Groves"</Tool>
      <Tool does={:help} class="ghost icon" aria-label="How to play">
        <Icon name={icons.circle_question_mark}/>
      </Tool>
    </header>
    <Board/>
    <About/>
    <Tally/>
    <News/>
    <Controls/>
    if commands.overlay == :groves { <Chooser/> }
    if commands.overlay == :help { <Help/> }
  </main>
}
