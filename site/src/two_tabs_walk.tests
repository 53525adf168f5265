// Takes random steps in two tabs, and checks that the save is right and that nothing is lost. The
// player gives up a tuning or a loop only by changing it.
import random
import test_tabs { BrowserTab, css, wait }
import ./page_helpers {
  choose_chord, let_wander, link, open_page, saved, saved_shelf, trays_on_offer,
}
import ./setup

with test_tabs

type Step =
  | drain
  | fill
  | keep
  | choose_major
  | choose_minor
  | link
  | undo
  | reload
  | linger
  | record
  | mute
  | remove

// What a step did to its tab. A tuning that's changed is given up, but one that's replaced isn't.
type Effect = nothing | changed_tuning | replaced_tuning | changed_loop | undid_swap

// `count` is how many steps came before, and makes each tuning and loop differ from the others.
fn take_step(tab: BrowserTab, step: Step, count: Int) -> Effect {
  layers = tab.count(css(".strip"))
  match step {
    :drain | :fill => {
      tab.type("Water in bowl 1", "{count + if step == :drain { 10 } else { 1700 }}")
      :changed_tuning
    }
    :keep => {
      let_wander(tab, swirling: 2s, settling: 0s)
      if tab.is_disabled("Keep") { return :nothing }
      tab.press("c")
      :replaced_tuning
    }
    :choose_major | :choose_minor => {
      choose_chord(tab, if step == :choose_major { "D major" } else { "A minor" })
      :replaced_tuning
    }
    :link => {
      tab.visit("/?tray=0.15.0.0.{200 + count}")
      :replaced_tuning
    }
    :undo => undo(tab)
    :reload => {
      tab.reload()
      :nothing
    }
    :linger => {
      wait(11s)
      :nothing
    }
    :record => {
      for key in ["l", "1"] { tab.press(key) }
      wait(10ms * (count + 1))
      for key in ["2", "l"] { tab.press(key) }
      if layers < 4 { :changed_loop } else { :nothing }
    }
    :mute | :remove => {
      if layers == 0 { return :nothing }
      tab.click(if step == :mute { "Mute layer 1" } else { "Remove layer 1" })
      :changed_loop
    }
  }
}

// Presses the newest Undo, if there is one.
fn undo(tab: BrowserTab) -> Effect {
  notices = tab.texts(css(".toast"))
  at = notices.find_last_where(notice => notice.contains("Undo")) else return :nothing
  tab.click(css(".toast:nth-child({at + 1} of .toast) button", text: "Undo"))
  if notices[at].starts_with("Layer") { :changed_loop } else { :undid_swap }
}

// A tray's text, taken apart by the test's own sums.
data Parts { tuning: Text, looped: Text? }

fn parts_of(text: Str) -> Parts {
  (tuning, looped) = text.cut('~')
  Parts { tuning, looped }
}

// What a tab is playing, and what a reload would give.
fn played(tab: BrowserTab) -> Parts { parts_of(link(tab).replace("/?tray=", "")) }
fn reloaded(tab: BrowserTab) -> Parts { parts_of((saved(tab) else "").replace("\"", "")) }

fn waters_in(tuning: Str) -> List<Int> {
  tuning.split('_').list().filter_map(bowl => bowl.cut_last('.').1?.to_int())
}

// The tuning that the player set last, and all that they've made and not given up.
data Work { last_set: Text, tunings: List<Text> = [], loops: List<Text> = [] }

fn Work.follow(edit self, effect: Effect, before: Parts, after: Parts) {
  if effect == :changed_tuning { @tunings.retain(it => it != before.tuning) }
  if effect is :changed_tuning | :replaced_tuning or after.tuning != before.tuning {
    @last_set = after.tuning
    if setup.chord_written_as(after.tuning) is none { @tunings.push(after.tuning) }
  }

  if effect == :changed_loop {
    @loops.retain(it => it != before.looped)
    if after.looped is some(made) { @loops.push(made) }
  }
}

// A quarter of the steps are the `usual` one, if there is one, and the rest are any of `steps`.
fn walk(seed: Int, length: Int, steps: [Step], usual: Step? = none, frame_rate: Int = 1) {
  tabs = [open_page(), open_page()]
  for tab in tabs { tab.set_frame_rate(frame_rate) }

  var rng = random.new(seed), work = Work { last_set: reloaded(tabs[0]).tuning }
  for count in 0..length {
    tab = tabs[rng.below(2)]
    step = if usual is some(it) and rng.chance(0.25) { it } else { steps[rng.below(steps.size)] }
    before = played(tab)
    effect = take_step(tab, step, count)
    if effect != :nothing {
      after = played(tab)
      work.follow(effect, before, after)
      if step == :record { expect after.looped is not none }
      if effect == :changed_loop { expect after.tuning == before.tuning }

      // An Undo that brings back just what's playing has nothing to save.
      if effect != :undid_swap or after != before { expect reloaded(tab).looped == after.looped }
    }

    expect reloaded(tab).tuning == work.last_set
    kept = (saved(tab) else "") + (saved_shelf(tab) else "")
    expect work.tunings.all(it => kept.contains("\"{it}\"") or kept.contains("\"{it}~"))
    expect work.loops.all(it => kept.contains("~{it}\""))
    wait(250ms)
  }

  for tab in tabs { tab.close() }

  offered = trays_on_offer(open_page())
  expect work.tunings.filter(it => not offered.has(waters_in(it))).is_empty()
}

// A run takes seconds, so each test draws from a few seeds, where a parameter would ask for a
// hundred runs.
test "whatever the player has tuned is on offer at their next visit" {
  set_time_limit(4m)
  walk(each(0..5), 16, [:drain, :choose_minor, :link, :undo, :reload, :linger], usual: :drain)
}

test "whatever the player has looped is saved or shelved, after every step" {
  set_time_limit(4m)
  steps: List<Step> = [:record, :choose_minor, :link, :undo, :reload]
  walk(each(0..3), 16, steps, usual: :record, frame_rate: 4)
}

test "a reload gives the tuning that was set last, and nothing is lost, after every step" {
  set_time_limit(4m)
  walk(each(0..4), 20, [:fill, :keep, :choose_major, :record, :mute, :remove, :reload])
}
