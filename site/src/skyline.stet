// The top of the page: the title, and the citadel, whose towers lead to their gates.
import browser
import ./brief { Stars }
import ./easel { Canvas, keep_painted }
import ./gate { citadel }
import ./journey
import ./sky
import ./toolbar { Toolbar }
import ./towers

pub view Skyline() {
  <header class="skyline">
    <canvas
      class="sky"
      width="3840"
      height="400"
      aria-hidden="true"
      on.mount={await keep_painted(element, sky.paint)}
    ></canvas>
    <div class="foreground">
      <div class="title">
        <h1>"Light Through " <em>"the Ice Gate"</em></h1>
        <p>"Read a hidden pattern of pinholes from the light that it casts."</p>
        <Toolbar/>
      </div>
      <Citadel/>
    </div>
  </header>
}

view Citadel() {
  live stars = citadel.map(tower => gate.stars(journey.round_at(tower)))

  <nav class="citadel" aria-label="Gates">
    <Canvas
      class="towers"
      width="1260"
      height="360"
      aria-hidden="true"
      subject={@stars.map(count => count > 0)}
      paint={(pen, are_open) => towers.paint(pen, are_open)}
    />
    for i, tower in citadel {
      <a
        href="?gate={tower.id}"
        class.open={@stars[i] > 0}
        aria-label="Gate {tower.id}, {@stars[i].with_noun("star", "stars")}"
        aria-current={if tower.id == journey.here.id { some("page") } else { none }}
        data-tip={tower.title}
      >
        <b>{tower.id}</b>
        <Stars count={@stars[i]}/>
      </a>
    }
  </nav>
}
