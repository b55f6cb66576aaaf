// A warning for each save that can't be read, which stays until that save is discarded.
import browser
import icons { Icon }
import widgets/dialog
import ../state

pub view UnreadableSaves() {
  for at, text in state.unreadable key at {
    <aside class="alert danger unreadable" role="alert">
      <p>
        if at == 0 {
          "What was saved in this browser can't be read, so the page has carried on without it. "
        } else {
          "There's another save that can't be read. "
        }
        "It's kept until you discard it."
      </p>
      <div class="row">
        <button class="small" on.click={download(text)}>
          <Icon name={icons.download}/>"Save it as a file"
        </button>
        <button class="ghost small" on.click={ask_to_discard(text)}>"Discard"</button>
      </div>
    </aside>
  }
}

fn download(text: Text) {
  Files.download(File([text], "fair-team-picker-unreadable-{state.today()}.txt"))
}

action ask_to_discard(text: Text) {
  skip if running

  if await dialog.confirm(
    "Discard the unreadable save?",
    detail: "Unless you've saved it as a file, any players and games in it are gone for good.",
    accept: "Discard it",
    is_destructive: true,
  ) {
    state.discard_unreadable(text)
  }
}
