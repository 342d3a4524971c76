// The week that's being played, which is kept in the browser.
import json { Json }
import storage
import ./rules/career { Career }
import ./rules/needs { Need }
import ./rules/shows { Show }
import ./rules/week { Edition }
import ./rules/worlds { World }

// The notes are the player's pencil marks in the guide, by the episode's title.
pub data Save { career: Career? = none, notes: Map<Text, Need> = Map() }
pub Save is Json

live save = storage.slot("arrivals", Save {})

// If the week that was to replace an unreadable save can't be stored, it's played all the same.
pub live is_save_unreadable = @save.is_unreadable and not @save.has_failed

// The slot holds on to the last value that it could read, which an unreadable save has outdated.
pub live progress: Career? = if @is_save_unreadable { none } else { @save.value.career }
pub live notes = @save.value.notes

// The edition has a value of its own, so that the week isn't dealt again after every step.
live edition = @progress?.edition
pub live dealt = @edition.map(number => week.generate(number))

pub fn start(chosen: Edition) {
  fresh = Save { career: Career(chosen) }
  @save.read_again()
  if @is_save_unreadable {
    @save.set(fresh)
  } else {
    change_unless_stale(none, saved => saved = fresh)
  }
}

// Takes the week as it was when the player was asked, since it can move on before they answer.
pub fn resign(shown: Career) { change_unless_stale(shown, saved => saved = Save {}) }

pub fn ask(cue: Show) { play(career => career.ask(cue)) }

pub fn stamp(visa: Need, home: World?) { play(career => career.stamp(visa, home: home)) }

pub fn move_on() { play(career => career.move_on()) }

pub fn work_saturday() { play(career => career.work_saturday()) }

// A note is good all week, so it's only dropped if another tab has left this edition.
pub fn note(title: Str, need: Need?) {
  shown = @edition
  change_if_readable(saved => {
    if saved.career?.edition != shown { return }
    if need is some(chosen) {
      saved.notes[title] = chosen
    } else {
      _ = saved.notes.swap_remove(title)
    }
  })
}

fn play(step: pure fn(edit Career)) {
  change_unless_stale(@progress, saved => {
    if edit saved.career is some(career) { step(edit career) }
  })
}

// A change is dropped if another tab has moved the game on, since it was meant for an older screen.
fn change_unless_stale(take shown: Career?, change: pure fn(edit Save)) {
  change_if_readable(saved => {
    if saved.career == shown { change(edit saved) }
  })
}

// Only reporting for duty replaces a save that can't be read, even if this tab hasn't heard of it.
fn change_if_readable(change: pure fn(edit Save)) {
  @save.read_again()
  if not @is_save_unreadable { @save.change(change) }
}
