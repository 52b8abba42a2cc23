// Opening the page on a GPU, and reloading it.
import test_tabs { BrowserTab, open_blank_tab, wait }
import ../scenes { Scene }
import ./text_dialog { load_text }
import ./texts { my_track }

// For a test that sets up the browser before it visits the page. Drawing is slow without a real
// GPU, so it's only on while a test looks.
pub fn blank_tab() -> BrowserTab {
  tab = open_blank_tab()
  tab.add_gpu()
  tab.resize(1000, 640)
  tab.set_gpu_drawing(false)
  tab
}

// `latest` is what the browser has kept for new tabs to open with.
pub fn open_page(address: Str = "/", latest: Str? = none) -> BrowserTab {
  tab = blank_tab()
  if latest is not none { tab.store(:local, "world", latest) }
  tab.visit(address)
  wait(50ms)
  tab
}

// The page, at rest at the start of a scene.
pub fn open_scene(scene: Scene) -> BrowserTab {
  tab = open_page()
  tab.click("Pause")

  // Choosing the scene that's already open wouldn't take it back to its start.
  if scene == :junction { tab.type("Layout", Scene.overtaking.title()) }
  tab.type("Layout", scene.title())
  wait(50ms)
  tab
}

// One ring as it opens, with no steps to undo.
pub fn open_one_ring() -> BrowserTab {
  tab = open_scene(:overtaking)
  reload(tab)
  tab
}

// It's paused at lap 0.
pub fn open_my_track() -> BrowserTab {
  tab = open_page()
  load_text(tab, my_track)
  tab
}

pub fn reload(tab: BrowserTab) {
  tab.reload()
  wait(50ms)
}
