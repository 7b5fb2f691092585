// Keeps the saved tariffs in the browser. `shelf` only ever has what the browser has kept.
import notices
import storage
import widgets/toasts
import ./rules/examples { Named }
import ./rules/shelf { Shelf }

// The list is kept in the :unsent area, which unlike :local outlasts a browser that's killed. A
// slot holds on to a change that the browser refused, and makes it part of its next one. So one
// slot only reads, and another only writes.
live reader = storage.slot("tariffs", Shelf(), area: :unsent)
live writer = storage.slot("tariffs", Shelf(), area: :unsent)

// Earlier versions of the page saved in :local, so the shelf starts with what they left there.
live earlier = storage.slot("tariffs", Shelf())

// Once this version has stored a list, even one that can't be read, the earlier one is out of date.
live is_current = @reader.found is not none or @reader.is_unreadable

pub live shelf = if @is_current { @reader.value } else { @earlier.value }
pub live is_unreadable = if @is_current { @reader.is_unreadable } else { @earlier.is_unreadable }

// Returns false if the browser wouldn't keep it, which a notice explains.
pub fn save(named: Named) -> Bool { change(it => it.put(named)) }

// app.stet claims that this is only called after a yes.
pub fn delete(name: Str) { _ = change(it => it.remove(name)) }

fn change(make_change: fn(edit Shelf)) -> Bool {
  // Another tab may have saved something that this one hasn't heard of.
  @reader.read_again()
  var changed = copy @shelf
  make_change(edit changed)
  write(changed)
}

// Every refusal gets a notice. The slot gives one for a run of them, and doesn't bring it back once
// it's dismissed, so from then on this gives its own.
fn write(changed: Shelf) -> Bool {
  is_slot_silent =
    @writer.has_failed and not notices.all.any(notice => notice.kind is :unsaved_work)
  @writer.set(changed)
  if @writer.has_failed and is_slot_silent {
    toasts.show("Your changes couldn't be saved on this device.", kind: :error)
  }

  not @writer.has_failed
}
