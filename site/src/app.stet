// Shared Cooler Shelves: who has which shelf, what could drip on what, and who pays how much.
import icons { Icon }
import ./views/walk_in { WalkIn }

view Page() {
  <div class="app">
    <header>
      <h1><Icon name={icons.snowflake}/>"Shared Cooler Shelves"</h1>
    </header>
    <main><WalkIn/></main>
  </div>
}
