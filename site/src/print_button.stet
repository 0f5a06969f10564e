import icons { Icon }

pub view PrintButton() {
  <button class="wide-only" on.click={Window.print()}><Icon name={icons.printer}/>"Print"</button>
}
