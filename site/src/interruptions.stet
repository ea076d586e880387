// The page may never hear a key or a pointer come up once the window has lost the focus, or a
// dialog is over it. So in both cases it drops whatever is held.
import ./shading
import ./wind

pub fn drop_all() {
  wind.stop()
  shading.cancel()
}

task drop_all_on_blur {
  loop {
    await Window.wait_for(["blur"])
    drop_all()
  }
}
