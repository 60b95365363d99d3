// The commands, as buttons and as keys.
import icons { Icon }
import widgets/shortcuts { Command }
import ./coach
import ./session

pub type Action =
  | hint
  | undo
  | redo
  | follow_links
  | suppose
  | start_over
  | next_mirror
  | previous_mirror
  | let_go

pub const commands: List<Command<Action>> = [
  Command { id: Action.hint, label: "Hint", keys: "h" },
  Command { id: Action.follow_links, label: "Follow links", keys: "f" },
  Command { id: Action.suppose, label: "Suppose", keys: "s" },
  Command { id: Action.next_mirror, label: "Next mirror", keys: "m" },
  Command { id: Action.previous_mirror, label: "Previous mirror", keys: "shift+m" },
  Command { id: Action.let_go, label: "Show all mirrors", keys: "escape" },
  Command { id: Action.undo, label: "Undo", keys: "mod+z" },
  Command { id: Action.redo, label: "Redo", keys: "mod+shift+z" },
]

pub fn run(command: Action) {
  match command {
    :hint => coach.ask()
    :undo => session.undo()
    :redo => session.redo()
    :follow_links => session.play(session.followed_links)
    :suppose => session.suppose()
    :start_over => session.start_over()
    :next_mirror => session.select_neighbor(1)
    :previous_mirror => session.select_neighbor(-1)
    :let_go => session.select(none)
  }
}

pub view Toolbar() {
  <div class="toolbar">
    <button
      data-tip="Explain the next step"
      data-tip-keys="H"
      disabled={session.is_won}
      on.click={run(:hint)}
    >
      <Icon name={icons.lightbulb}/>
      "Hint"
    </button>
    <button
      data-tip="Shade every cell that your links settle"
      data-tip-keys="F"
      disabled={session.followed_links.is_empty()}
      on.click={run(:follow_links)}
    >
      <Icon name={icons.waypoints}/>
      "Follow links"
    </button>
    <button
      data-tip="Try a mark, and take it back whole"
      data-tip-keys="S"
      disabled={not session.can_suppose}
      on.click={run(:suppose)}
    >
      <Icon name={icons.diamond}/>
      "Suppose"
    </button>
    <IconButton label="Undo" command={:undo} is_ready={session.can_undo}>
      <Icon name={icons.undo_2}/>
    </IconButton>
    <IconButton label="Redo" command={:redo} is_ready={session.can_redo}>
      <Icon name={icons.redo_2}/>
    </IconButton>
    <IconButton
      label="Start over"
      command={:start_over}
      is_ready={not session.position.is_untouched()}
    >
      <Icon name={icons.eraser}/>
    </IconButton>
  </div>
}

view IconButton(label: Str, command: Action, is_ready: Bool, children: view()) {
  <button
    class="ghost icon"
    aria-label={label}
    data-tip={label}
    disabled={not is_ready}
    on.click={run(command)}
  >
    children()
  </button>
}
