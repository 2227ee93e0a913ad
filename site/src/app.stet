import widgets/toasts
import widgets/tooltips
import ./album { Album }
import ./brief { Brief }
import ./game
import ./gate_panel { GatePanel }
import ./hint_panel { HintPanel }
import ./lantern
import ./plate_panel { PlatePanel }
import ./skyline { Skyline }
import ./victory { Victory }
import ./walls { Comparison, EmblemWall, TrialWall }

view Page() {
  <div class="dark page" style.--beam={lantern.beam.css_color}>
    <Skyline/>
    <main>
      <Brief/>
      <div class="bench">
        <GatePanel/>
        <EmblemWall/>
        <TrialWall/>
        <Comparison/>
        <PlatePanel/>
      </div>
      <div class="notebook"><Album/><HintPanel/></div>
    </main>
    if game.is_celebrating and game.current.revealed_emblem() is some(emblem) {
      <Victory round={game.current} emblem={emblem}/>
    }
    <toasts.ToastList/>
    <tooltips.Tooltips/>
  </div>
}
