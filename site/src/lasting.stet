// A browser may clear a site's storage when its disk is low, unless it has agreed to keep it.
import browser

// It's a port so that page tests can replace it, and stay in the simulated browser.
pub port Keeper {
  ask() within forever -> done
}

pub data BrowserKeeper {}

pub BrowserKeeper is Keeper {
  fn ask(self) -> Keeper.ask {
    _ = await navigator.storage.persist() catch _ {}
    :done
  }
}

var has_asked = false

// Nothing waits for the answer or depends on it. It may be a no or a failure, or never come.
pub action ask_to_keep_storage() {
  skip if running

  if @has_asked { return }
  @has_asked = true
  _ = await Keeper.ask()
}
