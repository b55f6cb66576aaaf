// Saving the club to a file, and the two ways to replace it whole.
import browser
import icons { Icon }
import json
import router
import uploads
import widgets/dialog
import widgets/toasts
import ../rules/matchday { Matchday }
import ../state

// The field is required, so that some other JSON file isn't taken for an empty club.
data Backup { fair_team_picker: Matchday }

Backup is json.Json { is_saved = true }

pub view Backups() {
  var opened: Matchday? = none

  action open_file(file: File) {
    queue if running

    text = await Files.read_text(file)
    @opened = json.try_decode<Backup>(text else "")?.fair_team_picker
    if @opened is none {
      toasts.show("That isn't a backup from this page, so nothing has changed.", kind: :error)
    }
  }

  <footer class="title-bar">
    <small class="muted">
      "Your club is saved in this browser only. A backup has the ratings in it, so keep it to yourself."
    </small>
    <div class="row">
      <SaveButton/>
      <uploads.FileButton
        class="small"
        accept=".json"
        multiple={false}
        on.files={for file in value { open_file(file) }}
      >
        <Icon name={icons.upload}/>"Restore"
      </uploads.FileButton>
    </div>
  </footer>
  if @opened is some(backup) {
    <RestoreDialog backup={backup} on.close={@opened = none}/>
  }
}

pub view BackupReminder() {
  <section class="panel reminder" aria-label="Backup">
    <div class="title-bar">
      <p>"A browser may clear what it keeps, and your club is saved only in this one."</p>
      <SaveButton/>
    </div>
  </section>
}

view SaveButton() {
  <button class="small" on.click={download()}><Icon name={icons.download}/>"Save a backup"</button>
}

fn download() {
  text = json.encode(Backup { fair_team_picker: state.day })
  Files.download(File([text], "fair-team-picker-{state.today()}.json"))
}

// dialog.confirm won't do here. FileButton replaces its field after each choice, which withdraws
// any question that the field's handler has asked.
view RestoreDialog(backup: Matchday, on.close) {
  players = backup.club.roster.players.size.with_noun("player", "players")

  <dialog.AlertDialog aria-label="Restore this backup?" on.close={on.close()}>
    <form
      on.submit={
        state.replace_all(backup)
        on.close()
      }
    >
      <h2>"Restore this backup?"</h2>
      <p>"It has {players}, and replaces the roster and the history here."</p>
      <footer>
        <button type="button" on.click={on.close()}>"Cancel"</button>
        <button class="danger">"Replace"</button>
      </footer>
    </form>
  </dialog.AlertDialog>
}

pub view SampleNote() {
  <p class="sample-note">
    "You're trying a made-up club. "
    <button class="link" on.click={clear_sample()}>"Start my own"</button>
  </p>
}

action clear_sample() {
  skip if running

  if await dialog.confirm(
    "Clear the sample club?",
    detail: "Any players and games that you've added to it go too.",
    accept: "Clear it",
    is_destructive: true,
  ) {
    state.start_afresh()
    router.push("/roster")
  }
}
