import icons { Icon }
import widgets/dialog
import widgets/tabs
import widgets/toasts
import ./practice
import ./state
import ./steps { Step }
import ./unread
import ./views/actions { GameScreen }
import ./views/backup { BackupButtons, SampleNotice, UnreadableNotice }
import ./views/game_bar { GameBar }
import ./views/inputs { InputsScreen }
import ./views/locks { LockNote }
import ./views/pairings { PairingsScreen }
import ./views/rehearse { RehearseScreen }
import ./views/setup_sheet { SheetScreen }

// Text that couldn't be read has no Undo, so it goes only once he has agreed.
claim before unread.discard(_) { dialog.confirm returned true }
claim before state.save_afresh() { dialog.confirm returned true }

view Page() {
  // Only the outermost element hears keys while nothing has the focus.
  <div
    on.keydown={if steps.current == :rehearse { practice.key_down(event) }}
    on.keyup={practice.key_up(event)}
  >
    <Masthead/>
    <nav>
      <tabs.Tabs
        id="steps"
        aria-label="Steps"
        items={Step.all}
        selected={steps.current}
        on.select={steps.go_to(value)}
      >
        view label(step) { <StepIcon step={step}/> {step.label} }
      </tabs.Tabs>
    </nav>
    <main key={state.outside_changes}>
      <tabs.Panel id="steps" class="stack screen">
        <UnreadableNotice/>
        if steps.current == :pairings { <SampleNotice/> }
        if steps.current != :inputs { <GameBar/> }
        if steps.current is :game | :pairings | :rehearse { <LockNote/> }
        match steps.current {
          :inputs => <InputsScreen/>
          :game => <GameScreen/>
          :pairings => <PairingsScreen/>
          :rehearse => <RehearseScreen/>
          :sheet => <SheetScreen/>
        }
      </tabs.Panel>
    </main>
    <footer class="screen-only"><BackupButtons/></footer>
    <dialog.ConfirmDialog/>
    <toasts.ToastList/>
  </div>
}

view Masthead() {
  <header id="top" class="masthead">
    <span class="logo"><Icon name={icons.cable}/></span>
    <hgroup>
      <h1>"Game Controls Against Mine"</h1>
      <p class="wide-only">
        "Games expect two hands. Pair their actions with the inputs you have."
      </p>
    </hgroup>
    <button aria-label="Undo" disabled={not state.can_undo} on.click={state.undo_change()}>
      <Icon name={icons.undo_2}/><span class="wide-only">"Undo"</span>
    </button>
    <button aria-label="Redo" disabled={not state.can_redo} on.click={state.redo_change()}>
      <Icon name={icons.redo_2}/><span class="wide-only">"Redo"</span>
    </button>
  </header>
}

view StepIcon(step: Step) {
  match step {
    :inputs => <Icon name={icons.joystick}/>
    :game => <Icon name={icons.gamepad_2}/>
    :pairings => <Icon name={icons.cable}/>
    :rehearse => <Icon name={icons.play}/>
    :sheet => <Icon name={icons.file_text}/>
  }
}
