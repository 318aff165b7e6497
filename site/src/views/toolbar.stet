// Undo and redo, and getting the work in and out of the page.
import browser
import icons { Icon }
import json
import uploads
import widgets/dialog
import widgets/menus
import widgets/toasts
import ../state
import ../workspace { Workspace, sample_workspace }

fn save_copy() {
  Files.download(File([json.encode(state.saved)], "travel-allowances.json"))
}

action open_copy(file: File) {
  queue if running

  text = await Files.read_text(file)
  if text is some(contents) and json.try_decode<Workspace>(contents) is some(opened) {
    if not state.change(it => it = copy opened) { return }
    toasts.show("Opened {Files.name(file)}. Undo brings back what was here.", kind: :success)
  } else {
    toasts.show(
      "{Files.name(file)} isn’t a copy that this page saved, so nothing was changed.",
      kind: :error,
    )
  }
}

action start_over() {
  skip if running

  detail = "Your draft and your trips will be replaced."
  if await dialog.confirm(
    "Go back to the samples?",
    detail: detail,
    accept: "Replace them",
    is_destructive: true,
  ) {
    state.change(it => it = sample_workspace)
  }
}

pub view Toolbar() {
  <div class="toolbar">
    <button
      class="ghost icon"
      aria-label="Undo"
      data-tip="Undo"
      disabled={not state.can_undo}
      on.click={state.step_back()}
    >
      <Icon name={icons.undo_2}/>
    </button>
    <button
      class="ghost icon"
      aria-label="Redo"
      data-tip="Redo"
      disabled={not state.can_redo}
      on.click={state.step_forward()}
    >
      <Icon name={icons.redo_2}/>
    </button>
    <uploads.FileButton
      class="ghost"
      aria-label="Open a copy"
      accept=".json"
      multiple={false}
      on.files={for file in value { open_copy(file) }}
    >
      <Icon name={icons.folder_open}/><span class="wide-only">"Open"</span>
    </uploads.FileButton>
    <menus.Menu class="ghost icon" aria-label="More">
      view label() { <Icon name={icons.ellipsis}/> }
      <menus.MenuItem on.click={save_copy()}>"Save a copy as a file"</menus.MenuItem>
      <menus.MenuItem on.click={Window.print()}>"Print the draft and its results"</menus.MenuItem>
      <menus.MenuItem on.click={start_over()}>"Go back to the samples"</menus.MenuItem>
    </menus.Menu>
  </div>
}
