import ./books
import ./coach
import ./panel
import ./stage

view Page() {
  <main class="dark">
    <header>
      <h1>"Teasing a " <em>"Thread of Water"</em></h1>
    </header>
    <stage.Stage/>
    <div class="panel">
      <coach.Coach/>
      <panel.FaucetControls/>
      <panel.CombControls/>
      <panel.TapControls/>
      <panel.SightControls/>
      <panel.GlassControls/>
      <books.Books/>
    </div>
  </main>
}
