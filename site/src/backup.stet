// Saving the sill to a file and bringing it back. A browser may clear the storage of a site that
// hasn't been visited for months, which is just how this page is meant to be used.
import browser
import json
import widgets/dialog
import widgets/toasts
import ./home
import ./sill { from_copy }
import ./timekeeper
import ./unreadable

// The browser's promise not to clear this site's storage when the device is short of room.
pub port Lasting {
  ask() within forever -> granted | refused
}

pub data ThisBrowser {}

pub ThisBrowser is Lasting {
  fn ask(self) -> Lasting.ask {
    if not window.is_secure_context { return :refused }
    if await request_persistence() { :granted } else { :refused }
  }
}

// Stet counts any use of `navigator.storage` as a save, so the page's claim has to let this off.
fn request_persistence() -> Bool {
  claim before Storage.set(_, _, _) { false }
  claim before Storage.set_if_unchanged(_, _, _, _) { false }

  await navigator.storage.persist() catch _ { false }
}

var files_read = 0

live was_any_woken =
  home.sill.pots.any(pot => not pot.plant.is_dormant() or not pot.plant.cycles.is_empty())

// Some browsers pass the question on to the person, so it waits until there's something to lose.
task ask_to_last {
  await until @was_any_woken
  _ = await Lasting.ask()
}

action restore(file: File) {
  queue if running

  text = await Files.read_text(file)

  // A new key replaces the field, so that the same file can be chosen again.
  @files_read += 1
  Window.focus("restore")
  sill = from_copy(text else "") else {
    toasts.show("That isn't a copy of a sill, so nothing has changed.", kind: :error)
    return
  }

  detail = "The three plants here will be replaced by those in the copy."
  if await dialog.confirm(
    "Restore this copy?",
    detail: detail,
    accept: "Restore",
    is_destructive: true,
  ) {
    home.restore(sill)

    // The copy lives through the real time since it was saved.
    timekeeper.catch_up()
  }
}

pub view Backup() {
  <footer class="backup">
    <p class="muted">
      "Your plants are kept in this browser, which may forget a site after a long absence."
    </p>
    <button on.click={Files.download(File([json.encode(home.sill)], "windowsill.json"))}>
      "Save a copy"
    </button>
    for i, text in unreadable.saves key i {
      number = i + 1
      <button on.click={Files.download(File([text], "windowsill-unreadable-{number}.txt"))}>
        "Download unreadable save"
        if unreadable.saves.size > 1 { " {number}" }
      </button>
    }
    <label class="button">
      "Restore a copy"
      <input
        type="file"
        id="restore"
        class="sr-only"
        accept=".json"
        key={@files_read}
        on.change={for file in event.files { restore(file) }}
      />
    </label>
  </footer>
  <dialog.ConfirmDialog/>
}
