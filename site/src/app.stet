import widgets/tooltips
import ./album { Album }
import ./brief { Brief }
import ./gate_panel { GatePanel }
import ./hint_panel { HintPanel }
import ./lantern
import ./plate_panel { PlatePanel }
import ./skyline { Skyline }
import ./walls { Comparison, EmblemWall, TrialWall }

view Page() {
  <div class="dark page" style.--beam={lantern.beam.css_color}>
    <Skyline/>
    <main>
      <Brief/>
      <div class="bench">
        <GatePanel/>
        <EmblemWall/>
        <TrialWall/>
        <Comparison/>
        <PlatePanel/>
      </div>
      <div class="notebook"><Album/><HintPanel/></div>
    </main>
    <tooltips.Tooltips/>
  </div>
}
