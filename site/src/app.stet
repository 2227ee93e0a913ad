import ./game
import ./light { Light }
import ./picture { Picture }
import ./shutter { Shutter }
import ./trial_plate { TrialPlate }

view Page() {
  <div class="dark page">
    <h1>"Light Through the Ice Gate"</h1>
    <main class="bench">
      <Picture
        light={Light.through(game.trial, Shutter {})}
        beam={:jade}
        size={420}
        label="Your plate's light"
      />
      <TrialPlate/>
    </main>
  </div>
}
