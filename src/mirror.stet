// Keeps the latest page, which all the connections share. One task redraws it after each save, so
// the work doesn't grow with the number of tablets, and a burst of saves needs only one redraw.
import cores
import tasks
import ./bridge { Bridge }
import ./page { Page }
import ./state { database, State }

pub const redrawn = tasks.Notify.new()

pub shared port Mirror = Latest { page, revision, publish }

pub type Latest { current: Frozen<Page> }

pub fn new(bridge: Bridge) -> Latest { Latest { current: draw(bridge, database.state()) } }

fn Latest.page(self) -> Frozen<Page> { @current }

fn Latest.revision(self) -> Int { @current.revision }

fn Latest.publish(edit self, take page: Frozen<Page>) {
  @current = page
  redrawn.wake_all()
}

fn draw(bridge: Bridge, state: State) -> Frozen<Page> { Frozen.of(Page(bridge, state)) }

// Runs until it's canceled.
pub fn keep_current(bridge: Bridge) {
  loop {
    shown = Mirror.revision()
    news = database.watch(state => state.revision != shown) catch e {
      if tasks.is_canceled() { return }
      panic("the revision is in memory, but can't be read: {e}")
    }

    if not news.key.wait_until(forever, () => news.is_due()) { return }
    state = database.state()
    Mirror.publish(cores.compute(() => draw(bridge, state)) else return)
  }
}

// Waits for a page that shows everything that has been saved so far. Returns none if it's canceled.
pub fn current_page() -> Frozen<Page>? {
  saved = database.state().revision
  if not redrawn.wait_until(forever, () => Mirror.revision() >= saved) { return none }
  Mirror.page()
}
