// Everything that replaces the whole workspace. Each is one step of Undo.
import browser
import icons { Icon }
import json
import uploads
import widgets/dialog
import widgets/toasts
import ../samples { sample_player }
import ../state
import ../steps
import ../unread
import ../workspace { Workspace, read_workspace }

const sample_inputs = sample_player().inputs

// Undo doesn't outlast a reload, so this asks first, unless there's only the example to lose.
fn replace_workspace(workspace: Workspace, question: Str) -> Bool {
  if not state.workspace.is_sample() {
    detail = "This replaces your inputs, habits and games."
    if not await dialog.confirm(question, detail: detail, accept: "Replace", is_destructive: true) {
      return false
    }
  }

  state.change(it => it = copy workspace)
  true
}

action start_empty() {
  skip if running

  if await replace_workspace(Workspace.empty(), "Start from nothing?") { steps.go_to(:inputs) }
}

action restore(file: File) {
  queue if running

  text = await Files.read_text(file)
  workspace = read_workspace(text else "") else return toasts.show(
    "That isn't a backup from this page, so nothing was changed.",
    kind: :error,
    duration: 0s,
  )

  if await replace_workspace(workspace, "Open this backup?") {
    toasts.show("Opened the backup.", kind: :success)
  }
}

fn save_backup() {
  Files.download(File([json.encode(state.workspace)], "my-controls.json"))
}

pub view BackupButtons() {
  <div class="row">
    <p class="muted">"Your work is kept in this browser, and is sent nowhere."</p>
    <button class="ghost end" on.click={save_backup()}>
      <Icon name={icons.download}/>"Save a backup"
    </button>
    <uploads.FileButton
      class="ghost"
      accept=".json"
      multiple={false}
      on.files={for file in value { restore(file) }}
    >
      <Icon name={icons.upload}/>"Open a backup"
    </uploads.FileButton>
    <button
      class="ghost"
      on.click={_ = await replace_workspace(Workspace.sample(), "Load the example?")}
    >
      "Load the example"
    </button>
    <button class="ghost" on.click={start_empty()}>"Start from nothing"</button>
  </div>
}

pub view SampleNotice() {
  if state.player.inputs != sample_inputs { return }
  <div class="row sample">
    <p>
      <strong>"This is an example player. "</strong>
      if state.is_locked {
        "Change the inputs to match your own."
      } else {
        "Move an action to another input to see the rest make room, or change the inputs to match your own."
      }
    </p>
    <button class="primary" on.click={steps.go_to(:inputs)}>"Set up my inputs"</button>
  </div>
}

action ask_to_discard(text: Text) {
  skip if running

  question = "Discard the unread text?"
  detail = "This can't be undone. The work that you see now stays."
  if await dialog.confirm(question, detail: detail, accept: "Discard", is_destructive: true) {
    unread.discard(text)
  }
}

pub view UnreadableNotice() {
  if unread.texts.is_empty() { return }
  <div class="alert danger unread" role="alert">
    <p>
      if state.is_unreadable and state.workspace.is_sample() {
        "What was saved here couldn't be read, so this is the example. If you have a backup, open it at the foot of the page. "
      } else {
        "Something that was saved here earlier couldn't be read. "
      }
      "The text is kept until you discard it, and a helper may be able to rescue it."
    </p>
    <ul class="bare">
      for at, text in unread.texts key text {
        title = if unread.texts.size == 1 { "Unread text" } else { "Unread text {at + 1}" }
        <li class="row">
          <span>
            <strong>{title}</strong>", {text.char_count().with_noun("character", "characters")}"
          </span>
          <button aria-description={title} on.click={Files.download(File([text], "{title}.txt"))}>
            <Icon name={icons.download}/>"Save the unread text"
          </button>
          <button aria-description={title} on.click={ask_to_discard(text)}>"Discard it"</button>
        </li>
      }
    </ul>
  </div>
}
