// Keeps the person's own outline in the browser, where other tabs share it.
import router
import storage
import ./samples { Sample }
import ./writing

live saved = storage.slot<Text>(
  "outline",
  Sample.walks.outline,
  area: :unsent,
  shows_notice: false,
  on.outside_change: take_saved(),
)

pub live saved_text = @saved.value

// The steps are forgotten, or Undo would erase the other tab's work.
fn take_saved() {
  if writing.text != @saved.value { writing.start_over(@saved.value) }
}

task save {
  restart on writing.text

  if writing.text != @saved.value { @saved.set(writing.text) }
}

// The browser's storage may be full, or turned off.
pub live is_unsaved = @saved.has_failed

task guard_unsaved {
  run while @is_unsaved

  await router.ask_before_leaving("Your outline isn't saved. Leave anyway?")
}
