// The player's one draft.
import json { Json }
import storage
import worker
import widgets/dialog
import ../rules/draft { Draft, Tool }
import ../rules/edits { Edits }
import ../rules/grid { Square, Wind }
import ../rules/tale { Tale, TaleId }
import ../rules/verdict as verdicts { Finding }
import ./open_crossing
import ./tales
import ./trial

// `source` is the crossing that the draft was copied from, or last kept as.
data SavedDraft { draft: Draft = Draft {}, source: TaleId? = none }
SavedDraft is Json

var history = Edits(Draft {})
pub live can_undo = @history.can_undo()

live slot = storage.slot("draft", SavedDraft {}, shows_notice: false, on.outside_change: catch_up())
pub live draft = @slot.value.draft
pub live has_draft = @slot.found is not none
pub live is_unsaved = @slot.has_failed

// This is the tab's own, so a reload stays in the workshop, but a new tab doesn't open there.
live door = storage.slot("workshop", false, area: :session, shows_notice: false)

// The door stays open during a trial, so that a reload comes back here.
pub live is_open = @door.value and not trial.is_running

// What a click or a tap on a square does.
pub var tool = Tool.road

pub fn pick_up(chosen: Tool) { @tool = chosen }

// What the latest edit did to its square, or why it was refused.
pub var report = ""

var finding: Finding? = none
pub live verdict = verdicts.on(@draft, @finding)

// The search runs in a worker, so that editing never waits for it.
task judge {
  run while @is_open and @verdict is :pending
  restart on @draft.crossing()

  crossing = @draft.crossing() else return
  found = await worker.run(() => verdicts.search(crossing))

  // The worker's script can't be loaded if the player has gone offline.
  @finding = found else verdicts.search(crossing)
}

pub fn enter() {
  trial.leave()
  @report = ""
  @door.set(true)
}

pub fn leave() {
  trial.leave()
  if @is_open { @door.set(false) }
}

fn catch_up() {
  @history.catch_up(@draft)
  @report = ""
}

fn has_work() -> Bool {
  if @draft == Draft {} { return false }
  source = tales.find(@slot.value.source else return true) else return true
  not @draft.is_copy_of(source.title, source.crossing)
}

// Starts a copy of a crossing's outset, or a blank draft. Returns false if the player thinks better
// of it.
pub fn start(original: Tale?) -> Bool {
  if has_work() {
    detail = "The one that you have hasn't been kept, and will be lost."
    is_sure = await dialog.confirm(
      "Start another draft?",
      detail,
      accept: "Start another",
      is_destructive: true,
    )
    if not is_sure { return false }
  }

  fresh = original.map(tale => Draft.of(tale.title, tale.crossing)) else Draft {}
  @slot.set(SavedDraft { draft: fresh, source: original?.id })
  @history = Edits(fresh)
  enter()
  true
}

// The edit is made to the newest draft that any tab has saved.
fn revise<E>(make_edit: pure fn(edit Draft) fails E, is_title: Bool = false) fails E {
  before = @slot.change(it => {
    was = copy it.draft
    make_edit(edit it.draft)
    was
  })

  @history.catch_up(before)
  @history.note(@draft, is_title)
  @report = ""
}

pub fn mark(chosen: Tool, square: Square) {
  revise(it => it.mark(chosen, square)) catch refused {
    @report = refused.reason
    return
  }

  @report = @draft.describe(square)
}

pub fn rename(title: Str) { revise(it => it.title = title, is_title: true) }
pub fn end_typing() { @history.end_typing() }
pub fn set_winds(wind: Wind, count: Size) { revise(it => it.bag = it.bag.with_count(wind, count)) }
pub fn set_skins(skins: Size) { revise(it => it.skins = skins) }

pub fn try_out() {
  if @draft.finished() is some(made) { trial.start(made) }
}

// The draft stays, so that the player can come back and change it some more.
pub fn keep() {
  made = @draft.finished() else return
  open_crossing.add_and_choose(made)
  trial.record_best(made)
  id = made.id()
  @slot.change(it => it.source = id)
  leave()
}

pub fn take_back() {
  @slot.read_again()
  earlier = @history.take_back() else return
  @slot.change(it => it.draft = earlier)
  @report = "That's undone."
}
