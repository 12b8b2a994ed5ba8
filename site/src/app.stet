import icons { Icon }
import ./views/game_bar { GameBar }
import ./views/pairings { PairingsScreen }

view Page() {
  <header class="masthead">
    <span class="logo"><Icon name={icons.cable}/></span>
    <hgroup>
      <h1>"Game Controls Against Mine"</h1>
      <p>"Games expect two hands. Pair their actions with the inputs you have."</p>
    </hgroup>
  </header>
  <main class="stack">
    <GameBar/>
    <PairingsScreen/>
  </main>
}
