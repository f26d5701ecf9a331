// The outline that's being written, and the design that follows from it.
import router
import storage
import extra/code_view
import widgets/dialog
import ./design { read_design }
import ./drafts { Direction, Draft, Drafts }
import ./samples { Sample }
import ./share_link { from_fragment }

live saved = storage.slot<Text>(
  "outline",
  Sample.walks.outline,
  area: :unsent,
  shows_notice: false,
  on.outside_change: take_saved(),
)

pub var text: Text = @saved.value
var drafts = Drafts(@text)

// A shared outline is shown in place of the person's own, and is never saved over it.
pub live shared = from_fragment(router.fragment())

pub live current = if @shared is :outline(outline) {
  read_design(outline)
} else {
  read_design(@text)
}

// The steps are forgotten, or Undo would erase the other tab's work.
fn take_saved() {
  if @text == @saved.value { return }
  @text = @saved.value
  @drafts = Drafts(@text)
}

task save {
  restart on @text

  if @text != @saved.value { @saved.set(@text) }
}

// The browser's storage may be full, or turned off.
pub live is_unsaved = @saved.has_failed

task guard_unsaved {
  run while @is_unsaved

  await router.ask_before_leaving("Your outline isn't saved. Leave anyway?")
}

// Asks first if someone's work would be lost, and returns false if they'd rather keep it.
pub fn replace_with(given: Text) -> Bool {
  // The field shows a bare CR as the end of a line, but `lines` doesn't take it for one.
  outline = given.replace("\r\n", "\n").replace("\r", "\n")
  loses_work =
    not @text.is_blank() and @text != outline and Sample.all.all(it => it.outline != @text)
  if loses_work and not await confirm_replacing() { return false }
  @text = outline
  @drafts.keep(Draft { text: outline, caret: outline.size })
  true
}

fn confirm_replacing() -> Bool {
  await dialog.confirm(
    "Replace your outline?",
    detail: "This browser keeps one outline. To save yours, download it from the File menu first.",
    accept: "Replace it",
    decline: "Keep mine",
    is_destructive: true,
  )
}

pub fn begin_edit(event: TextEvent) { @drafts.begin_edit(event.selection) }

pub fn finish_edit(event: TextEvent) {
  caret = event.selection?.1 else panic("a textarea has a selection")
  @drafts.keep(Draft { text: @text, caret }, input_type: event.input_type)
}

pub fn end_step() { @drafts.end_step() }

// Returns where the caret belongs, if there was a step to take.
pub fn step(direction: Direction) -> Int? {
  draft = try @drafts.step(direction)
  @text = draft.text
  draft.caret
}

// The field is here because only this file can change `text`. JSON's colors suit an outline, since
// they pick out labels, numbers, comments and capitalized names.
pub view Field(marks: [code_view.Mark], ...textarea) {
  <code_view.CodeField
    id="outline"
    aria-label="Outline"
    language="json"
    value={edit @text}
    marks={marks}
    ...
  />
}
