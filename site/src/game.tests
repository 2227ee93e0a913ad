// Plays the real page in two tabs, beside a plain model that's written from README.md and calls
// none of the game's code.
import random
import test_tabs { BrowserTab, css, open_tab }
import ./player { chart_cell, chart_of, listed_hints, tally }

with test_tabs

// A column and a row, counted from 0.
type Spot = (Int, Int)

const emblems: List<List<Spot>> = [
  [(4, 1), (2, 5)],
  [(3, 1), (1, 4), (5, 4)],
  [(3, 0), (1, 2), (5, 2), (3, 6)],
]

// Those are the emblems of this gate and the two after it.
const first_gate = 2

table Opening | left: Int | right: Int | top: Int | bottom: Int {
  whole       | 0         | 6          | 0        | 6
  west        | 0         | 3          | 0        | 6
  south       | 0         | 6          | 3        | 6
  inner       | 1         | 5          | 1        | 5
}

data Shot { color: Text, opening: Opening }

data Work {
  emblem: List<Spot>,
  trial: List<Spot> = [],
  shots: List<Shot> = [],
  hints: Int = 0,
  is_open: Bool = false,
}

// A tab, the gate that it's at, how its lantern is set, and the step that's chosen on its chart.
data Seat { tab: BrowserTab, gate: Int, shot: Shot, choice: (Int, Int)? = none }

const first_shot = Shot { color: "Jade", opening: :whole }

fn lit(holes: [Spot], opening: Opening) -> List<Spot> {
  holes.filter(
    ((x, y)) => opening.left <= x <= opening.right and opening.top <= y <= opening.bottom
  )
}

// The step between each pair of holes, as rows down and then columns right.
fn stripes(holes: [Spot]) -> List<(Int, Int)> {
  holes.flat_map(a => holes.map(b => (b.1 - a.1, b.0 - a.0))).filter(step => step > (0, 0)).sorted()
}

fn hint_words(down: Int, right: Int) -> Text {
  across = if right < 0 { "{-right} left" } else { "{right} right" }
  if right == 0 { "{down} down" } else if down == 0 { across } else { "{across}, {down} down" }
}

fn Work.agrees_in(self, shot: Shot) -> Bool {
  (hidden, own) = (lit(@emblem, shot.opening), lit(@trial, shot.opening))
  hidden.size == own.size and stripes(hidden) == stripes(own)
}

// Whether the chart of that opening has read this step. These emblems are too small to be crowded.
fn Work.has_read(self, opening: Opening, down: Int, right: Int) -> Bool {
  ring = max(down, right.abs())
  @is_open or @shots.any(shot => {
    shot.opening == opening and if shot.color == "Jade" { 2 <= ring <= 4 } else { ring >= 4 }
  })
}

fn Work.chart(self, opening: Opening, hints: [Text]) -> List<Text> {
  (hidden, own) = (stripes(lit(@emblem, opening)), stripes(lit(@trial, opening)))
  var cells = List<Text>()
  for down in 0..=opening.bottom - opening.top {
    for right in opening.left - opening.right..=opening.right - opening.left {
      if (down, right) <= (0, 0) { continue }
      words = hint_words(down, right)
      wanted = hidden.count(step => step == (down, right))
      had = own.count(step => step == (down, right))
      cells.push(
        if @has_read(opening, down, right) {
          standing = if had < wanted {
            "missing"
          } else if had > wanted {
            "stray"
          } else {
            "matched"
          }

          "{words}: {wanted} in the emblem, {had} on your plate ({standing})"
        } else if opening == :whole and hints.has(words) {
          "{words}: at least 1 in the emblem, {had} on your plate"
        } else {
          "{words}: unread in the emblem, {had} on your plate"
        }
      )
    }
  }

  cells
}

fn Opening.has_room(self, step: (Int, Int)) -> Bool {
  step.0 <= @bottom - @top and step.1.abs() <= @right - @left
}

fn Seat.set_shot(edit self, shot: Shot) {
  @shot = shot
  if @choice is some(step) and not shot.opening.has_room(step) { @choice = none }
}

fn Seat.choose(edit self, down: Int, right: Int) {
  @tab.click(chart_cell(right, down))
  step = max((down, right), (-down, -right))
  @choice = if @choice == step { none } else { some(step) }
}

fn Work.has_hint_left(self) -> Bool { not @is_open and @hints < Set.of(stripes(@emblem)).size }

// The step that a hint is aimed at, given those that have been named.
fn target(seat: Seat, work: Work, named: [Text]) -> (Int, Int)? {
  (down, right) = try seat.choice
  is_known = named.has(hint_words(down, right)) or work.has_read(:whole, down, right)
  if work.has_hint_left() and not is_known { (down, right) } else { none }
}

// Takes a hint. Unless it was aimed at a true step, none that was left may have been a better one.
fn take_best_hint(seat: Seat, work: Work) -> Outcome {
  tab = seat.tab
  named = listed_hints(tab)
  aimed = target(seat, work, named)
  tab.click("Take a hint")
  newest = listed_hints(tab)[named.size]
  if aimed is some(step) and stripes(work.emblem).has(step) {
    expect newest == hint_words(step.0, step.1)
    return :hint_hit
  }

  ranked = stripes(work.emblem)
    .filter(((down, right)) => not named.has(hint_words(down, right)))
    .map(
      ((down, right)) => (
        not work.has_read(:whole, down, right),
        not stripes(work.trial).has((down, right)),
        down * down + right * right,
        hint_words(down, right) == newest,
      )
    )
  expect ranked.max()?.3 == true
  if aimed is none { :hint_unaimed } else { :hint_missed }
}

fn turned(holes: [Spot]) -> List<Spot> { holes.map(((x, y)) => (6 - x, 6 - y)) }

// The same shape, pushed into the top left corner.
fn cornered(holes: [Spot]) -> List<Spot> {
  (left, top) = (holes.map(hole => hole.0).min() else 0, holes.map(hole => hole.1).min() else 0)
  holes.map(((x, y)) => (x - left, y - top)).sorted()
}

fn Work.has_twin(self) -> Bool {
  cornered(@trial) == cornered(@emblem) or cornered(turned(@trial)) == cornered(@emblem)
}

fn name(spot: Spot) -> Text { "{"ABCDEFG"[spot.0..spot.0 + 1]}{spot.1 + 1}" }

fn toggle(seat: Seat, edit work: Work, spot: Spot) {
  if work.is_open { return }
  seat.tab.click(name(spot))
  if work.trial.has(spot) { work.trial.retain(hole => hole != spot) } else { work.trial.push(spot) }
}

fn punch_exactly(seat: Seat, edit work: Work, holes: [Spot]) {
  extra = work.trial.filter(hole => not holes.has(hole))
  for spot in extra + holes.filter(hole => not work.trial.has(hole)) {
    toggle(seat, edit work, spot)
  }
}

fn set_lantern(edit seat: Seat, shot: Shot) {
  seat.tab.click(shot.color)
  seat.tab.press("o")
  for (blade, line, wide) in [
    ("Left", shot.opening.left, 0), ("Right", shot.opening.right, 6),
    ("Top", shot.opening.top, 0), ("Bottom", shot.opening.bottom, 6),
  ] {
    if line != wide { seat.tab.type("{blade} blade", "{line + 1}") }
  }

  seat.set_shot(shot)
}

type Outcome = opened | misplaced | contradicted | wrong | hint_hit | hint_missed | hint_unaimed

fn try_plate(edit seat: Seat, edit work: Work) -> Outcome {
  seat.tab.click("Try it in the gate")
  if work.shots.find_where(shot => not work.agrees_in(shot)) is some(at) {
    expect seat.tab.has_text(css(".refusal"), "in exposure {at + 1}")
    expect seat.tab.has_text(css(".refusal"), "Right shape!") == work.has_twin()
    seat.set_shot(work.shots[at])
    return if work.has_twin() { :misplaced } else { :contradicted }
  }

  if not work.has_twin() {
    expect seat.tab.has_text(css(".refusal"), "It stays shut")
    return :wrong
  }

  seat.tab.click("Stay and play with the light")
  work.is_open = true
  :opened
}

fn expect_page_to_show(seat: Seat, work: Work) {
  tab = seat.tab
  counts = tally(tab)
  expect counts.exposures == work.shots.size and counts.hints == work.hints
  expect tab.count(css(".gate-panel .figure")) == Int(work.is_open)
  expect tab.count(css("#trial [aria-pressed='true']")) == work.trial.size
  expect work.trial.all(hole => tab.attribute(name(hole), "aria-pressed") == "true")

  // The emblem's wall is lit only by a picture that's been paid for, and both walls share a
  // shutter.
  is_seen = work.is_open or work.shots.has(seat.shot)
  plates = if is_seen {
    [copy work.emblem, copy work.trial].list()
  } else {
    [copy work.trial].list()
  }

  expect tab.texts(css(".light-meter"))
    == plates.map(holes => "{lit(holes, seat.shot.opening).size.with_noun("hole", "holes")} lit")
  expect (tab.texts(css(".comparison strong")) == ["100% alike."])
    == (is_seen and work.agrees_in(seat.shot))
  expect tab.texts(css(".print .score")).map(score => score == "100% alike")
    == work.shots.map(shot => work.agrees_in(shot))

  hints = listed_hints(tab)
  true_hints = stripes(work.emblem).map(((down, right)) => hint_words(down, right))
  expect Set.of(hints).size == work.hints and hints.all(hint => true_hints.has(hint))
  expect chart_of(tab) == work.chart(seat.shot.opening, hints)
  expect tab.texts(css(".offer b")).first()
    == target(seat, work, hints).map(((down, right)) => "Aimed at {hint_words(down, right)}.")
}

// Returns how each try and each hint ended.
fn play_at_random(seed: u64, steps: Int) -> List<Outcome> {
  var rng = random.new(seed), outcomes = List<Outcome>()
  var works = emblems.map(emblem => Work { emblem })
  var seats = List<Seat>()
  for _ in 0..2 {
    seats.push(Seat {
      tab: open_tab("/?gate={first_gate}", browser: "{seed}"),
      gate: 0,
      shot: first_shot,
    })
  }

  for step in 0..steps {
    edit seat = seats[rng.below(2)]

    if step % 4 == 0 { seat.choose(step % 7 - 3, step % 3 + 1) }
    if rng.below(if works[seat.gate].is_open { 2 } else { 10 }) == 0 {
      seat.gate = (seat.gate + 1 + rng.below(2)) % works.size
      seat.tab.click(css(".citadel a[href='?gate={first_gate + seat.gate}']"))
      seat.shot = works[seat.gate].shots.last() else Shot { ..seat.shot, opening: :whole }
      seat.choice = none
    }

    edit work = works[seat.gate]
    match rng.below(10) {
      0..=2 => {
        color = if rng.below(2) == 0 { "Jade" } else { "Ruby" }
        set_lantern(edit seat, Shot { color, opening: Opening.all[rng.below(Opening.all.size)] })
        if rng.below(4) > 0 {
          seat.tab.press("l")
          if not work.is_open and not work.shots.has(seat.shot) { work.shots.push(seat.shot) }
        }
      }
      3 => if work.has_hint_left() {
        // A cell that's chosen blindly is seldom one of the emblem's.
        true_step = stripes(work.emblem).first_where(found => seat.shot.opening.has_room(found))
        if step % 2 == 1 and true_step is some((down, right)) { seat.choose(down, right) }
        outcomes.push(take_best_hint(seat, work))
        work.hints += 1
      } else {
        expect seat.tab.is_disabled("Take a hint")
      }
      4..=6 => toggle(seat, edit work, (rng.below(7), rng.below(7)))
      7 | 8 => {
        answers = [copy work.emblem, cornered(work.emblem), turned(work.emblem)]
        punch_exactly(seat, edit work, answers[rng.below(3)])
      }
      else => {
        seat.tab.reload()
        seat.shot = work.shots.last() else first_shot
        seat.choice = none
      }
    }

    if not work.is_open and not work.trial.is_empty() and rng.below(2) == 0 {
      outcomes.push(try_plate(edit seat, edit work))
    }

    expect_page_to_show(seat, work)
  }

  for seat in seats { expect_page_to_show(seat, works[seat.gate]) }
  outcomes
}

test "two tabs that play at random agree with a plain model after every step" {
  set_time_limit(5m)
  outcomes = play_at_random(1, 50) + play_at_random(2, 50)

  // Otherwise these games would be too tame to show much.
  expect Outcome.all.all(outcome => outcomes.has(outcome))
}
