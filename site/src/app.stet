import widgets/dialog
import widgets/toasts
import widgets/tooltips
import ./album { Album }
import ./brief { Brief }
import ./chart_panel { ChartPanel }
import ./forge_save
import ./game
import ./gate_panel { GatePanel }
import ./hint_panel { HintPanel }
import ./journey
import ./keys
import ./lantern
import ./plate_panel { PlatePanel }
import ./skyline { Skyline }
import ./steady { SteadyPage }
import ./victory { Victory }
import ./walls { Comparison, EmblemWall, TrialWall }

// Nobody's progress is erased without their say.
claim before journey.start_over() { dialog.confirm returned true }

// Apart from that, only a play changes the saved progress. The forge proves that it doesn't.
claim never uses Storage.set except [journey.make, journey.start_over, forge_save.save]

view Page() {
  <SteadyPage
    class="dark page"
    style.--beam={lantern.beam.css_color}
    on.keydown={keys.press(event)}
  >
    <Skyline/>
    <main>
      <Brief/>
      <div class="bench">
        <GatePanel/>
        <EmblemWall/>
        <TrialWall/>
        <Comparison/>
        <PlatePanel/>
        <ChartPanel/>
      </div>
      <div class="notebook"><Album/><HintPanel/></div>
    </main>
    if game.is_celebrating and game.current.revealed_emblem() is some(emblem) {
      <Victory round={game.current} emblem={emblem}/>
    }
    <dialog.ConfirmDialog/>
    <toasts.ToastList/>
    <tooltips.Tooltips/>
  </SteadyPage>
}
