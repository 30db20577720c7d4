import icons { Icon }
import ./views/calendar { Calendar }
import ./views/scoreboard { Scoreboard }

view Page() {
  <div class="app">
    <header class="masthead dark">
      <div class="top">
        <h1><span class="sign"><Icon name={icons.shovel}/></span>"Dig the Street Once"</h1>
      </div>
      <Scoreboard/>
    </header>
    <main><Calendar/></main>
  </div>
}
