// Leaving a half-entered form, and coming back to it.
import test_tabs { BrowserTab, wait }

pub type Detour = reload | back | address

pub fn take_detour(tab: BrowserTab, detour: Detour) {
  address = tab.address()
  if detour is not :reload { tab.click("Months") }
  match detour {
    :reload => tab.reload()
    :back => tab.back()
    :address => tab.visit(address)
  }

  wait(1s)
}
