// For a screen that waits to be asked before it takes in someone else's change.
import icons { Icon }

// The children say what has changed.
pub view StaleNotice(refresh_label: Str, children: view(), on.refresh) {
  <div class="alert danger" role="alert">
    <div class="stack" style.--gap="0.5rem">
      children()
      <div>
        <button type="button" on.click={on.refresh()}>
          <Icon name={icons.refresh_cw}/>{refresh_label}
        </button>
      </div>
    </div>
  </div>
}
