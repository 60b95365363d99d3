// A dialog with a title and a button to close it.
import icons { Icon }
import widgets/dialog { Dialog }

pub view Sheet(title: Str, on.close, children: view()) {
  <Dialog class="titled" aria-label={title} on.close={on.close()}>
    <header>
      <h2>{title}</h2>
      <button class="ghost icon" aria-label="Close" on.click={on.close()}>
        <Icon name={icons.x}/>
      </button>
    </header>
    <div>children()</div>
  </Dialog>
}
