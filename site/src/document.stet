// Which outline is shown, the person's own or a shared one, and the design that follows from it.
import router
import widgets/dialog
import ./design { read_design }
import ./samples { Sample }
import ./share_link { from_fragment }
import ./writing

// A shared outline is shown in place of the person's own, and is never saved over it.
pub live shared = from_fragment(router.fragment())

pub live current = if @shared is :outline(outline) {
  read_design(outline)
} else {
  read_design(writing.text)
}

// Asks first if someone's work would be lost, and returns false if they'd rather keep it.
pub fn replace_with(given: Text) -> Bool {
  // The field shows a bare CR as the end of a line, but `lines` doesn't take it for one.
  outline = given.replace("\r\n", "\n").replace("\r", "\n")
  own = writing.text
  loses_work = not own.is_blank() and own != outline and Sample.all.all(it => it.outline != own)
  if loses_work and not await confirm_replacing() { return false }
  writing.replace_all(outline)
  true
}

fn confirm_replacing() -> Bool {
  await dialog.confirm(
    "Replace your outline?",
    detail: "This browser keeps one outline. To save yours, download it from the File menu first.",
    accept: "Replace it",
    decline: "Keep mine",
    is_destructive: true,
  )
}
