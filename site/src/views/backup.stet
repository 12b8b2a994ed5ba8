// Everything that replaces the whole workspace. Each is one step of Undo.
import browser
import icons { Icon }
import json
import uploads
import widgets/dialog
import widgets/toasts
import ../samples { sample_player }
import ../state
import ../steps
import ../workspace { Workspace, read_workspace }

const sample_inputs = sample_player().inputs

// Undo doesn't outlast a reload, so this asks first, unless there's only the example to lose.
fn replace_workspace(workspace: Workspace, question: Str) -> Bool {
  if not state.workspace.is_sample() {
    detail = "This replaces your inputs, habits and games."
    if not await dialog.confirm(question, detail: detail, accept: "Replace", is_destructive: true) {
      return false
    }
  }

  state.change(it => it = copy workspace)
  true
}

action start_empty() {
  skip if running

  if await replace_workspace(Workspace.empty(), "Start from nothing?") { steps.go_to(:inputs) }
}

action restore(file: File) {
  queue if running

  text = await Files.read_text(file)
  workspace = read_workspace(text else "") else return toasts.show(
    "That isn't a backup from this page, so nothing was changed.",
    kind: :error,
    duration: 0s,
  )

  if await replace_workspace(workspace, "Open this backup?") {
    toasts.show("Opened the backup.", kind: :success)
  }
}

fn save_backup() {
  Files.download(File([json.encode(state.workspace)], "my-controls.json"))
}

pub view BackupButtons() {
  <div class="row">
    <p class="muted">"Your work is kept in this browser, and is sent nowhere."</p>
    <button class="ghost end" on.click={save_backup()}>
      <Icon name={icons.download}/>"Save a backup"
    </button>
    <uploads.FileButton
      class="ghost"
      accept=".json"
      multiple={false}
      on.files={for file in value { restore(file) }}
    >
      <Icon name={icons.upload}/>"Open a backup"
    </uploads.FileButton>
    <button
      class="ghost"
      on.click={_ = await replace_workspace(Workspace.sample(), "Load the example?")}
    >
      "Load the example"
    </button>
    <button class="ghost" on.click={start_empty()}>"Start from nothing"</button>
  </div>
}

pub view SampleNotice() {
  if state.player.inputs != sample_inputs { return }
  <div class="row sample">
    <p>
      <strong>"This is an example player. "</strong>
      "Move an action to another input to see the rest make room, or change the inputs to match your own."
    </p>
    <button class="primary" on.click={steps.go_to(:inputs)}>"Set up my inputs"</button>
  </div>
}

pub view UnreadableNotice() {
  if state.is_unreadable {
    <p class="alert danger" role="alert">
      "What was saved here couldn't be read, so this is the example. If you have a backup, open it at the foot of the page."
    </p>
  }
}
