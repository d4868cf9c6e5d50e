import ./books
import ./cheers
import ./coach
import ./glass { Tint }
import ./help
import ./keys
import ./panel
import ./stage

view Page() {
  <main class="dark" on.keydown={keys.press(event)}>
    <header>
      <h1>"Teasing a " <em>"Thread of Water"</em></h1>
      <help.Help/>
    </header>
    <stage.Stage/>
    <div class="panel">
      <coach.Coach/>
      <panel.ChallengeControls/>
      <panel.FaucetControls/>
      <panel.CombControls/>
      <panel.TapControls/>
      <panel.SightControls/>
      for tint in Tint.all { <panel.GlassControls tint={tint}/> }
      <books.Books/>
    </div>
    <cheers.Cheers/>
  </main>
}
