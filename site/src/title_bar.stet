// The top of a dialog. Any children go between its title and its Close button.
import icons { Icon }

pub view TitleBar(title: Str, children: view(), on.close) {
  <header class="dialog-title">
    <h2>{title}</h2>
    children()
    <button class="ghost icon" aria-label="Close" on.click={on.close()}>
      <Icon name={icons.x}/>
    </button>
  </header>
}
