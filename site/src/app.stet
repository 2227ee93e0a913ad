import ./album { Album }
import ./gate_panel { GatePanel }
import ./lantern
import ./trial_plate { TrialPlate }
import ./walls { Comparison, EmblemWall, TrialWall }

view Page() {
  <div class="dark page" style.--beam={lantern.beam.css_color}>
    <h1>"Light Through the Ice Gate"</h1>
    <main>
      <div class="bench">
        <GatePanel/>
        <EmblemWall/>
        <TrialWall/>
        <Comparison/>
        <section class="panel plate-panel" aria-label="Your plate">
          <h3>"Your plate"</h3>
          <div class="mount"><TrialPlate/><lantern.Blades/></div>
        </section>
      </div>
      <div class="notebook"><Album/></div>
    </main>
  </div>
}
