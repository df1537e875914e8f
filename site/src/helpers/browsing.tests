// Opens the page in Chromium. This is all that a test needs if it only reads the page's words and
// presses its buttons. To find something in the picture, use looking.tests.
//
// Stet only takes a time limit from a test's own block, so no helper can set one. A test of a
// few steps needs none. Give 3 minutes to one of many steps, and 10 to one that draws or waits out
// much of the afternoon. That's about five times what the slowest take.
import test_tabs { BrowserTab, open_blank_tab, wait }

// The GPU is software, and slow, so a test's page gets few frames. With any fewer than these, the
// afternoon would fall behind the clock (`longest_frame`, in world.stet).
const frames_per_second = 4
pub const frame = 1s / frames_per_second

// The page draws nothing unless that's turned on.
pub fn open_page(
  width: Int = 640,
  height: Int = 480,
  has_touch_screen: Bool = false,
  address: Str = "/",
) -> BrowserTab {
  tab = open_blank_tab()
  tab.add_gpu()
  if has_touch_screen { tab.add_touch_screen() }
  tab.resize(width, height)
  tab.set_frame_rate(frames_per_second)
  tab.set_gpu_drawing(false)
  tab.visit(address)
  settle()
  tab
}

// Call this once a page has loaded. From then on, a wait of whole frames ends just after one.
pub fn settle() { wait(10ms) }

// The page answers a press, a touch or a link on its next frame.
pub fn next_frame() { wait(frame) }
