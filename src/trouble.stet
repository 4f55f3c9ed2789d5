// What standard error is told while the library is out, and when that's news.
must only panic explicitly

import system
import ./background { Rebuild, Refusal }
import ./outcome { Outcome }

pub type Trouble =
  | crashed
  | lost_comparison
  | wrong_mask_size
  | lost_two_rebuilds
  | name_leads_elsewhere
  | refused(Refusal)

fn troubles_in(outcome: Outcome) -> List<Trouble> {
  match outcome {
    :answered | :ready(none) | :malformed | :late => []
    :lost_comparison => [:lost_comparison]
    :wrong_mask_size => [:wrong_mask_size]
    :ready(some(rebuild)) | :refused(rebuild) => shown_by(rebuild)
    :lost_rebuild => [:crashed]
    :lost_two_rebuilds => [:crashed, :lost_two_rebuilds]
  }
}

// Only a crash calls for a rebuild, and one between two frames shows in no other way.
fn shown_by(rebuild: Rebuild) -> List<Trouble> {
  var troubles: List<Trouble> = [:crashed]
  if rebuild.name_leads_elsewhere { troubles.push(:name_leads_elsewhere) }
  if rebuild.refusal is some(refusal) { troubles.push(:refused(refusal)) }
  troubles
}

fn explain(refusal: Refusal) -> LogLine {
  match refusal {
    :unreadable(reason) => system.unquoted_line(reason)
    :changed => "the file has changed, and a restart will learn it"
    :damaged => "the file has changed, and a restart will learn it once it's mended"
  }
}

// `file` is the background file's name.
pub fn Trouble.message(self, file: LogLine) -> LogLine {
  match self {
    :crashed => "the library crashed"
    :lost_comparison => "the library crashed or ran out of memory while it compared a frame"
    :wrong_mask_size => "the library gave a mask of the wrong size"
    :lost_two_rebuilds => "the library's process keeps ending while it's being rebuilt"
    :name_leads_elsewhere =>
      "{file} now leads to another file, which isn't read until the bridge is restarted"
    :refused(refusal) => "the library can't be rebuilt: {file}: {explain(refusal)}"
  }
}

// The troubles of this outage that have been told, and still stand. An outage lasts until the
// library next answers for a frame.
pub type Told { troubles: List<Trouble> = [] }

pub fn Told.new() -> Told { Told {} }

// A file that's being recorded into is whole and damaged by turns, but it stays changed.
table replaces(next: Trouble, earlier: Trouble) -> Bool {
  :refused(:unreadable(_)) | :refused(_)              => true
  :refused(_)              | :refused(:unreadable(_)) => true
  _                        | _                        => false
}

// Returns the outcome's troubles that are news.
pub fn Told.note(edit self, outcome: Outcome) -> List<Trouble> {
  news = troubles_in(outcome).filter(trouble => not @troubles.has(trouble))
  for trouble in news {
    @troubles.retain(earlier => not replaces(trouble, earlier))
    @troubles.push(trouble)
  }

  if outcome is :ready(some(_)) { @troubles.retain(earlier => earlier is not :refused(_)) }
  if outcome is :answered { @troubles.clear() }
  news
}
